import ./helpers { Letter, Line, generated_tray, tray_of }

// File reaches Stream by two ways, and some functions name several of its ancestors.
const streams = """
  type Reader extends Stream
  type Writer extends Stream
  type File extends Reader, Writer
  close(Stream)
  pipe(Stream, Writer, Reader) -> Stream
  merge(Reader, Reader) -> Reader
  log(to?: Writer)
  spool(Stream, like?: File) -> File
  """

fn outline(library: Library, groups: [Group]) -> List<Text> {
  groups.map(group => "{group.via}: {group.ids.map(id => library.functions[id].name).join(" ")}")
}

test "a function that accepts a type in several ways is listed once, under the first heading" {
  library = tray_of(streams, []).library
  expect outline(library, user_groups(library, "File"))
    == ["File: spool", "Reader: pipe merge", "Writer: log", "Stream: close"]
  expect outline(library, user_groups(library, "Stream")) == ["Stream: close pipe spool"]
}

test "a function that makes a subtype by two ways is listed once, after the type's own makers" {
  library = tray_of(streams, []).library
  expect outline(library, maker_groups(library, "Stream"))
    == ["Stream: pipe", "Reader: merge", "File: spool"]
  expect outline(library, maker_groups(library, "Writer")) == ["File: spool"]
}

test "each ancestor comes before its own parents" (lines: List<Line>, letter: Letter) {
  library = generated_tray(lines, []).library
  names = ancestors(library, letter.name)
  for at, name in names {
    expect not names[..at].any(earlier => library.fits(name, earlier))
  }
}

test "a type that's typed exactly is offered once and first, and the others keep their order" {
  library = tray_of("f(String, Substring, STRING, string, Strings, stríng)", []).library
  for name in library.types.keys() {
    others = search_types(library, name).filter(other => other != name)
    for typed in [name, " {name} "] { expect type_options(library, typed) == [name] + others }
  }

  expect type_options(library, "str")
    == ["String", "STRING", "string", "stríng", "Strings", "Substring"]
}
