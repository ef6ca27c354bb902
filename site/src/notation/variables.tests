import ./helpers { problems }
import ./listing { read_listing }

// How the first line is read: its variables, or why it's skipped.
fn reading(source: Str) -> Text {
  listing = read_listing(source)
  if listing.problems.first() is some(problem) and problem.line == 1 { return problem.reason }
  if listing.library.functions.first()?.name == "f" { return "plain" }
  listing.library.generics.values()[0].variables.join(" ")
}

test reading {
  "List<T>.first() -> T"                        => "T"
  "T[].first() -> T"                            => "T"
  "def first[Item](items: list[Item]) -> Item:" => "Item"
  "fn new<Item>(Item) -> Box<Item>"             => "Item"
  "static List.of <T> (T) -> List<T>"           => "T"
  "new Box<T>(T)"                               => "T"
  "List<K>.zip<V>(other: V[]) -> Map<V, K>"     => "K V"
  "just(T) -> T?"                               => "T"
  "первый(Список<Т>) -> Т"                      => "Т"
  "first<T>(List<T>) -> T\ntype T"              => "T"
  "f() -> A"                                    => "plain"
  "f(T?) -> T"                                  => "plain"
  "f() -> List<t>"                              => "plain"
  "f() -> List<T1>"                             => "plain"
  "f() -> P<Image>"                             => "plain"
  "f() -> List<T>\ntype T"                      => "plain"
  "f() -> List<T>\ntype Image extends T"        => "plain"
}

test "a function that might make anything is reported and skipped, as is one with bounds" {
  unneeded = "Nothing that it needs has T, so it might make anything."
  for line in [
    "parse<T>(Text) -> T",
    "empty() -> List<T>",
    "new List<T>()",
    "f<T>(Image) -> Text",
    "f(Image, like?: List<T>) -> Text",
    "f(like?: T) -> List<T>",
  ] {
    expect (line, reading(line)) == (line, unneeded)
  }

  for line in ["log<T>(T)", "same<T>(T) -> T", "f(T, into?: List<T>) -> T"] {
    expect reading(line) == "No type that it needs or returns has T inside its brackets."
  }

  expect reading("mix(List<A>, Set<B>) -> Text")
    == "No type that it needs or returns has A and B inside its brackets."
  for listed in ["<T extends Image>", "[T: Image]", "<T extends Ordered<T>>", "<T = Image>", "<>"] {
    expect reading("top{listed}(List<T>) -> T")
      == "List only the variables' names in “{listed}”, with no bounds."
  }
}

test "a variable is a whole type" {
  for name in ["T::Item", "T.Item", "T<Image>"] {
    expect reading("Iterator<T>.next() -> {name}{each("", "[]", "?")}")
      == "The variable T can't be part of the name “{name}”."
  }
}

test "a line that's skipped declares no letter" {
  line = each("type T extends T", "type T extends ?", "type Box<T> extends T", "# type T")
  expect reading("List<T>.first() -> T\n{line}") == "T"
}

test "lines that differ only in their variables' names are repeats" {
  source = """
    Map<K, V>.get(K) -> V
    Map<V, K>.get(V) -> K
    Map<Key, V>.get<V, Key>(key: Key) -> V
    Map<K, V>.get(V) -> K
    Map<Key, V>.get(Key) -> V
    new Box<T>(T)
    new Box<U>(U)
    """
  expect problems(source)
    == ["2: This repeats line 1.", "3: This repeats line 1.", "7: This repeats line 6."]
}

test "a generic function's types are in the index, unless they have a variable" {
  library = read_listing("List<T>.join(Map<Key, T>, by?: Text) -> Set<Line>").library
  expect library.types.keys().sorted() == ["Set<Line>", "Text"]
}

const odd_types: List<Text> = [
  "T", "U", "Row", "T[]", "T?", "List<T>", "List<U>", "List<Row>", "List<List<T>>", "list[T[]]",
  "Pair<T, U>", "Pair<U, T>", "Pair<Row, T>", "Pair<Row, Row>", "Promise<T>", "Promise<void>",
  "Unit", "List<Unit>", "T<Row>", "T.Item", "Row | None", "Result<Row, U>",
]

const odd_lines: List<Text> = [
  "type @", "type @ extends @", "type @ extends @, @", "f(@) -> @", "f<T>(@, @) -> @",
  "g[U, Row](a: @, b?: @) -> @", "@.f(@) -> @", "@.f<U>(@)", "new @(@)", "new @(@) -> @",
]

test "no odd mix of lines makes the reader panic, or puts a variable in the index" (
  picks: List<(u8, u8, u8, u8)>,
) {
  lines = picks.map(((form, first, second, third)) => {
    var line = copy odd_lines[Int(form) % odd_lines.size]
    for pick in [first, second, third] {
      line = line.replace_first("@", odd_types[Int(pick) % odd_types.size])
    }

    line
  })

  listing = read_listing(lines.join("\n"))
  var named = List<Text>()
  for at, line in lines {
    if line.starts_with("type ") and listing.problems.all(problem => problem.line != at + 1) {
      named.append(split_list(line[5..].replace(" extends ", ", ")))
    }
  }

  for letter in ["T", "U"].filter(it => not named.has(it)) {
    expect not listing.library.types.any((name, _) => parts_of(name)[1..].has(letter))
  }
}
