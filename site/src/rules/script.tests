import ./helpers { Letter, Picks, followed, tray_of }

test "functions, methods and constructors are written as they're called" {
  var tray = tray_of(
    "load(FileName) -> Image\nnew Size()\nImage.resize(Size, sharp?: Bool) -> Image",
    ["FileName"],
  )
  for id in 0..3 { expect tray.follow(id) }

  expect script(tray, Names()) == """
    # Given file_name: FileName
    image = load(file_name)
    size = new Size()
    image_2 = image.resize(size)
    """
}

test "any type gets a plain name" {
  tray = tray_of("", ["URL", "Map<Key, List<Row>>", "Row[]", "fs::File", "Sha256Hash", "Größe"])
  expect variable_names(tray, Names())
    == ["url", "map_key_list_row", "row_list", "fs_file", "sha256_hash", "größe"]
}

test "a name isn't shared with another thing, a function or a module" {
  tray = tray_of("image() -> Image\njson.parse() -> Json", ["Image", "IMAGE", "Image_2", "Json"])
  expect variable_names(tray, Names()) == ["image_2", "image_3", "image_2_2", "json_2"]
}

test "nor does it hide a class that's constructed, or a module that's written with colons" {
  tray = tray_of("new json.Parser()\nnew set<Key>()\nfs::open() -> File", ["Json", "Set", "Fs"])
  expect variable_names(tray, Names()) == ["json_2", "set_2", "fs_2"]
}

// These are each language's own lists, so that a word that's missing from ours is noticed.
const python_words = """
  and as assert async await break class continue def del elif else except finally for from global
  if import in is lambda nonlocal not or pass raise return try while with yield
  """

const javascript_words = """
  await break case catch class const continue debugger default delete do else enum export extends
  false finally for function if import in instanceof new null return super switch this throw true
  try typeof var void while with yield
  implements interface let package private protected public static
  arguments eval
  """

test "a reserved word counts as a name that's taken" {
  for word in "{python_words} {javascript_words}".words() {
    tray = tray_of("", [word.upper_ascii(), "{word}_2", word])
    expect variable_names(tray, Names()) == ["{word}_2", "{word}_2_2", "{word}_3"]
  }
}

test "a word that's only special in places, or in another language, is still used" {
  tray = tray_of("", ["Type", "Match", "Object", "None", "Of", "Int", "Struct"])
  expect variable_names(tray, Names()) == ["type", "match", "object", "none", "of", "int", "struct"]
}

fn named(pairs: [(Str, Str)]) -> Names {
  var chosen = Names()
  for (type_name, name) in pairs { chosen.give(type_name, name) }

  chosen
}

test "the page's own names give way to a chosen one, whether they come before it or after" {
  var tray = tray_of("open(FileName) -> File\nFile.name() -> FileName", ["Size", "FileName", "Key"])
  for id in 0..2 { expect tray.follow(id) }

  expect script(tray, named([("FileName", "file"), ("Key", "size")])) == """
    # Given size_2: Size
    # Given file: FileName
    # Given size: Key
    file_2 = open(file)
    file_name = file_2.name()
    """
}

test "a chosen name that clashes gets a number, but not one that another thing was given" {
  tray = tray_of("open(A)\nnew Canvas()\nos.path()\nA.size()", ["A", "B", "C", "D", "E", "F"])
  typed = ["class", "open", "open_2", "Canvas", "os", "size"]
  chosen = named(List.filled_by(6, at => (tray.things[at].type_name[..], typed[at][..])))
  expect variable_names(tray, chosen) == ["class_2", "open_3", "open_2", "Canvas_2", "os_2", "size"]
  expect typed.map(name => clash_of(tray.library, name)?.name else "")
    == ["reserved", "hiding", "", "hiding", "hiding", ""]
}

// Types whose plain names run into each other's, into their numbered names, and into functions'.
const lookalikes: List<Text> = ["Row", "ROW", "Row_2", "Row_2_2", "Row[]", "RowList", "Join", "Db"]

fn lookalike(letter: Letter) -> Text { lookalikes[Int(letter)] }

// Names to choose that run into those, too.
const wishes: List<Text> = ["row", "row_2", "row_3", "join", "join_2", "db", "class", "mine"]

// Reads a line of code as a person would, for the name that it defines and those that it passes.
fn read_back(line: Str) -> (Text, List<Text>) {
  if line.strip_prefix("# Given ") is some(rest) { return (rest.cut(':').0, []) }
  var spaced = Text(line)
  for sign in ["=", ".", "(", ",", ")"] { spaced = spaced.replace(sign, " ") }

  match spaced.words().list() {
    [name, "db", "fresh"] => (name, [])
    [name, "join", first, second] | [name, first, "merge", second] => (name, [first, second])
    else => panic("the line can't be read")
  }
}

test "in the code, each argument's name is defined once, on the earlier line that's meant" (
  functions: List<(Letter, Letter, Letter, Bool)>,
  have: (Letter, Letter, Letter),
  picks: Picks,
  namings: List<(Letter, Letter)>,
) {
  lines = functions.map(((first, second, made, is_method)) => if is_method {
    "{lookalike(first)}.merge({lookalike(second)}) -> {lookalike(made)}"
  } else {
    "join({lookalike(first)}, {lookalike(second)}) -> {lookalike(made)}"
  })

  source = "db.fresh() -> Db\njoin(Db, Db) -> Join\n" + lines.join("\n")
  tray = followed(tray_of(source, [have.0, have.1, have.2].map(lookalike)), picks)
  var chosen = Names()
  for (kind, wish) in namings {
    chosen.give(lookalike(kind), wishes[Int(wish)]) catch :given_to(_) { continue }
  }

  var defined = List<Text>()
  for at, line in script(tray, chosen).lines() {
    (name, passed) = read_back(line)
    expect not defined.has(name) and name != "db" and name != "join" and name != "class"
    expect passed.map(it => defined.find(it) else -1) == (tray.things[at].call?.arguments else [])
    defined.push(name)
  }

  expect defined.size == tray.things.size
}
