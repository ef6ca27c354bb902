import ./helpers { Letter, Picks, followed, tray_of }

test "functions, methods and constructors are written as they're called" {
  var tray = tray_of(
    "load(FileName) -> Image\nnew Size()\nImage.resize(Size, sharp?: Bool) -> Image",
    ["FileName"],
  )
  for id in 0..3 { expect tray.follow(id) }

  expect script(tray) == """
    # Given file_name: FileName
    image = load(file_name)
    size = new Size()
    image_2 = image.resize(size)
    """
}

test "any type gets a plain name" {
  tray = tray_of("", ["URL", "Map<Key, List<Row>>", "Row[]", "fs::File", "Sha256Hash", "Größe"])
  expect variable_names(tray)
    == ["url", "map_key_list_row", "row_list", "fs_file", "sha256_hash", "größe"]
}

test "a name isn't shared with another thing, a function or a module" {
  tray = tray_of("image() -> Image\njson.parse() -> Json", ["Image", "IMAGE", "Image_2", "Json"])
  expect variable_names(tray) == ["image_2", "image_3", "image_2_2", "json_2"]
}

test "nor does it hide a class that's constructed, or a module that's written with colons" {
  tray = tray_of("new json.Parser()\nnew set<Key>()\nfs::open() -> File", ["Json", "Set", "Fs"])
  expect variable_names(tray) == ["json_2", "set_2", "fs_2"]
}

// Types whose plain names run into each other's, into their numbered names, and into functions'.
const lookalikes: List<Text> = ["Row", "ROW", "Row_2", "Row_2_2", "Row[]", "RowList", "Join", "Db"]

fn lookalike(letter: Letter) -> Text { lookalikes[Int(letter)] }

// Reads a line of code as a person would, for the name that it defines and those that it passes.
fn read_back(line: Str) -> (Text, List<Text>) {
  if line.strip_prefix("# Given ") is some(rest) { return (rest.cut(':').0, []) }
  var spaced = Text(line)
  for sign in ["=", ".", "(", ",", ")"] { spaced = spaced.replace(sign, " ") }

  match spaced.words().list() {
    [name, "db", "fresh"] => (name, [])
    [name, "join", first, second] | [name, first, "merge", second] => (name, [first, second])
    else => panic("the line can't be read")
  }
}

test "in the code, each argument's name is defined once, on the earlier line that's meant" (
  functions: List<(Letter, Letter, Letter, Bool)>,
  have: (Letter, Letter, Letter),
  picks: Picks,
) {
  lines = functions.map(((first, second, made, is_method)) => if is_method {
    "{lookalike(first)}.merge({lookalike(second)}) -> {lookalike(made)}"
  } else {
    "join({lookalike(first)}, {lookalike(second)}) -> {lookalike(made)}"
  })

  source = "db.fresh() -> Db\njoin(Db, Db) -> Join\n" + lines.join("\n")
  tray = followed(tray_of(source, [have.0, have.1, have.2].map(lookalike)), picks)
  var defined = List<Text>()
  for at, line in script(tray).lines() {
    (name, passed) = read_back(line)
    expect not defined.has(name) and name != "db" and name != "join"
    expect passed.map(it => defined.find(it) else -1) == (tray.things[at].call?.arguments else [])
    defined.push(name)
  }

  expect defined.size == tray.things.size
}
