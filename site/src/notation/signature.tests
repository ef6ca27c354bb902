import ../rules/scope { Scope }

// The function that a line gives when it's all that the listing has.
fn read_alone(line: Str) -> Function { read_signature(line).as_written(Scope {}) }

fn reading(line: Str) -> Text {
  read_alone(line).signature() catch e { e.reason }
}

test "a method's receiver is its first need" {
  expect read_alone("Image.resize(size: Size, Filter) -> Image") == Function {
    name: "resize",
    kind: :method,
    needs: [
      Parameter { type_name: "Image" },
      Parameter { name: "size", type_name: "Size" },
      Parameter { type_name: "Filter" },
    ],
    returns: "Image",
  }
}

test "a parameter with a question mark or a default isn't needed" {
  function =
    read_alone(`save(image: Image, quality?: Quality, sep: Text = ",", at: Point = (0, 0))`)
  expect function.needs.map(need => need.name) == ["image"]
  expect function.options.map(option => option.name) == ["quality", "sep", "at"]
}

test "modules, static functions and constructors need no receiver" {
  line = each(
    "os.path.home() -> Path",
    "static Path.home() -> Path",
    "Path::home() -> Path",
    "new Path()",
  )
  function = read_alone(line)
  expect function.needs.is_empty() and function.returns == "Path"
}

test "a method needs its receiver, even if that's in a module or another alphabet" {
  owner = each("fs::File", "Файл", "_Node")
  expect read_alone("{owner}.read() -> Bytes").needs == [Parameter { type_name: owner }]
}

test "a receiver that's given a type isn't a second argument" {
  expect reading("def Image.show(self: Image) -> Window") == "Image.show() -> Window"
  expect reading("show(self: Image) -> Window") == "show(Image) -> Window"
  expect reading("Image.show(this: Bitmap)") == "The receiver can't be both Image and Bitmap."
}

test "Self isn't a type, or one type's Self could be passed as another's" {
  line = each("Image.copy(&self) -> Self", "Font.merge(Self)", "Font::load() -> Option<Self::Face>")
  expect reading(line) == "Write the type's own name in place of “Self”."
}

test "however a method is written, it needs its receiver once, and then its parameters" {
  module = each("", "io.", "io::", "Io.", "std::io::")
  name = each("File", "Éclair", "Файл", "文件", "_File", "$File", "list[Row]", "List<os.path>")
  owner = "{module}{name}"
  for receiver in ["", "self, ", "&mut self, ", "self: {owner}, ", "this: {owner}, "] {
    function = read_alone("{owner}.read({receiver}Size) -> Bytes")
    expect function.is_method() and function.name == "read"
    expect function.needs.map(need => need.type_name) == [owner, "Size"]
  }
}

test "however a module's function or a static one is written, it needs just its parameters" {
  module = each("", "io.", "io::", "Io::")
  for path in ["files", "файлы", "_files", "_", "$"].map(name => "{module}{name}")
      + ["File", "Файл", "文件"].map(name => "static {module}{name}") {
    expect read_alone("{path}.read(Size)").needs == [Parameter { type_name: "Size" }]
  }
}

test "no word for the receiver's type is taken for a type, wherever it stands" {
  word = each("Self", "self", "this")
  written = each("_", "_[]", "List<_>", "Map<Key, _>", "_::Item").replace("_", word)
  line = each("Image.f() -> _", "Image.f(other: _)", "Image.f(other?: _)").replace("_", written)
  expect read_alone(line) fails Unreadable { .. }
}

test "the spellings of other languages are understood" {
  expect reading("export function open(name: string): File") == "open(string) -> File"
  expect reading("def Image.show(self) -> None") == "Image.show()"
  expect reading("pub fn read(fs::File, into: io::Buffer,) -> ()") == "read(fs::File, io::Buffer)"
  expect reading("größe(Bild) → Größe") == "größe(Bild) -> Größe"
  expect reading("export(Image) -> File") == "export(Image) -> File"
}

test "spacing doesn't make a different type" {
  expect reading("f(a: Map< K,List<V> >, dict[str,int]) -> Row []")
    == "f(Map<K, List<V>>, dict[str, int]) -> Row[]"
  expect reading("List<Image>.first() -> Image") == "List<Image>.first() -> Image"
  expect reading("Map<K, V>.keys() -> List<K>") == "Map<K, V>.keys() -> List<K>"
  expect reading("new Map<K, V>()") == "new Map<K, V>() -> Map<K, V>"
}

test "each mistake is explained" {
  expect reading("open(FileName -> File") == "A “)” is missing."
  expect reading("(FileName) -> File") == "The function's name is missing."
  expect reading("File open(FileName)") == "“File open” isn't a function's name."
  expect reading("open(FileName) File") == "Put “->” before the result, “File”."
  expect reading("open(FileName) ->") == "A type is missing."
  expect reading("open(A,, B)") == "A type is missing."
  expect reading("open(my name: A)") == "“my name” isn't a parameter's name."
  expect reading("open(FileName name)")
    == "“FileName name” isn't a type. Write one like Image or List<Image>."
  expect reading("show(self)") == "Say whose method this is, as in Image.show(…)."
  expect reading("f(a: A = 1 < 2, b: B)")
    == "The brackets or quotes in “a: A = 1 < 2, b: B” don't pair up."
  expect reading("f(a?: A, b: B)") == "Put the optional parameters last."
}

test "a type that's nested absurdly deep is refused" {
  expect read_alone("f({"A<".repeat(5000)}B{">".repeat(5000)})") fails Unreadable { .. }
}

test "each way to write an optional means Optional, except as a parameter's whole type" {
  maybe = each("Image?", "Image ?", "Image | None", "Image|null", "Image | undefined")
  expect reading("f() -> {maybe}") == "f() -> Optional<Image>"
  expect reading("f({maybe}, b: {maybe})") == "f(Image, Image)"
  expect reading("f(Map<{maybe}, {maybe}>)") == "f(Map<Optional<Image>, Optional<Image>>)"
  expect read_alone("f(a: {maybe} = None)").options == [Parameter { name: "a", type_name: "Image" }]
}

test "an Optional that's spelled out, is a receiver or is in an array stays one" {
  expect reading("f(Optional<Image>)") == "f(Optional<Image>)"
  expect reading("string?.or_empty(self: string?) -> string")
    == "Optional<string>.or_empty() -> string"
  expect reading("f(Image?[]) -> Image[]?") == "f(Optional<Image>[]) -> Optional<Image[]>"
  expect reading("f(Image[] | null) -> List<Image?> | None")
    == "f(Image[]) -> Optional<List<Optional<Image>>>"
}

test "any other union is refused, wherever it stands" {
  union = each(
    "Image | Text",
    "None | Image",
    "Image | Text | None",
    "Image | null | undefined",
    "Image | None[]",
    "Image | None?",
    "Image | Text?",
    "| None",
    "?",
  )
  line = each("f() -> _", "f(a: _)", "f(List<_>)").replace("_", union)
  expect read_alone(line) fails Unreadable { .. }
}

expect read_alone("f() -> A{"?".repeat(5000)}") fails Unreadable { .. }

fn function_on(line: Str) -> Function? {
  read_alone(line) catch Unreadable(_) { return none }
}

test "Optional in square brackets means just what | None does, as any parameter's whole type" {
  item = each("Image", "T", "fs::File", "Image[]", "dict[str, Image]", "Optional[Image]", "A | B")
  for place in ["f(_)", "f(A, b: _) -> B", "f(a: _ = None)", "f(a?: _)", "A.f(_)", "new A(_)"] {
    union = function_on(place.replace("_", "{item} | None"))
    for spelling in ["Optional[{item}]", "Optional [ {item} ]"] {
      expect function_on(place.replace("_", spelling)) == union
    }
  }
}

test "anywhere else it's a type of its own, as is all that only looks like it" {
  for line in [
    "f() -> Optional[Image]",
    "Optional[Image].f()",
    "f(list[Optional[Image]])",
    "f(Optional[Image][])",
    "f(Optional[Image, Text])",
    "f(Option[Image])",
    "f(typing.Optional[Image])",
    "f(Optional[])",
  ] {
    expect reading(line) == line
  }

  expect reading("Optional[Image].f(self: Optional[Image])") == "Optional[Image].f()"
  expect reading("Image.f(self: Optional[Image])")
    == "The receiver can't be both Image and Optional[Image]."
}
