import ../notation/listing { read_listing }

fn steps(source: Str) -> List<Text> {
  read_listing(source).library.functions.filter(it => it.is_built_in).map(it => it.signature())
}

test steps {
  "f() -> Promise<Row>"        => ["await(Promise<Row>) -> Row"]
  "f() -> Future[Row[]]"       => ["await(Future[Row[]]) -> Row[]"]
  "f() -> Row?"                => ["unwrap(Optional<Row>) -> Row"]
  "f(Option[Row])"             => ["unwrap(Option[Row]) -> Row"]
  "f() -> Result<Row, Error>"  => ["unwrap(Result<Row, Error>) -> Row"]
  "f() -> Result<Row, void>"   => ["unwrap(Result<Row, void>) -> Row"]
  "f() -> Promise<Unit>"       => ["await(Promise<Unit>)"]
  "f() -> Promise<void>"       => []
  "f() -> Result<None, Error>" => []
  "f(Promise, Result[], Promises<Row>, Row?) -> io::Result<Row>" => []
}

expect steps("f() -> Promise<Row | null>")
  == ["await(Promise<Optional<Row>>) -> Optional<Row>", "unwrap(Optional<Row>) -> Row"]

test "a step opens what a use or a parent brings in, whether or not what's inside is written" {
  expect steps("type Task<T> extends Promise<T>\nf() -> Task<Row>")
    == ["await(Promise<Row>) -> Row"]
  source = "type Query<User>\nQuery<T>.all() -> Promise<List<T>>"
  expect steps(source) == ["await(Promise<List<User>>) -> List<User>"]
  expect steps("{source}\ntype List<User>") == steps(source)
}

test "a step opens what another gives, or an optional parameter has, but never to void or None" {
  source = "type Query<User>\nQuery<T>."
  expect steps("{source}one() -> Future<Result<Option<T>, Error>>") == [
    "await(Future<Result<Option<User>, Error>>) -> Result<Option<User>, Error>",
    "unwrap(Result<Option<User>, Error>) -> Option<User>",
    "unwrap(Option<User>) -> User",
  ]
  expect steps("{source}skip(until?: Promise<Option<T>>)")
    == ["await(Promise<Option<User>>) -> Option<User>", "unwrap(Option<User>) -> User"]
  nothing = each("void", "None")
  expect steps("{source}drop() -> Promise<Result<{nothing}, T>>")
    == ["await(Promise<Result<{nothing}, User>>) -> Result<{nothing}, User>"]
}

test "what a step gives isn't written, so the listing's own variables can't stand for it" {
  library = read_listing("""
    type Query<User>
    Query<T>.all() -> Promise<List<T>>
    Query<T>.pages() -> Feed<List<T>>
    Feed<T>.next() -> T
    Promise<T>.get() -> T
    listOf<T>(T) -> List<T>
    List<T>.first() -> T
    """).library
  expect library.functions.map(it => it.name) == ["all", "pages", "first", "await"]
}

test "a step gives way to a use, even if what they give isn't written" {
  expect steps(
    "type Query<User>\nQuery<T>.all() -> Promise<List<T>>\nf(Promise<List<T>>) -> List<T>"
  ).is_empty()
}

test "a step gives way only to a function that needs just its type and gives the same result" {
  source = "type Row extends Base\nf() -> Row?\ng() -> Key?"
  for line in ["Optional<Row>.get() -> Row", "get(Optional<Row>, or?: Row) -> Row"] {
    expect steps("{source}\n{line}") == ["unwrap(Optional<Key>) -> Key"]
  }

  expect steps("{source}\nOptional<T>.get() -> T").is_empty()
  for line in ["Optional<T>.or(T) -> T", "Optional<Row>.get() -> Base", "Optional<T>.drop()"] {
    expect steps("{source}\n{line}") == steps(source) and steps(source).size == 2
  }
}

expect steps("type Promise<Row> extends Promise<Row>").is_empty()

// Saved work has these, so they mustn't change.
expect BuiltIn.all.map(step => step.generic().signature()) == [
  "await(Promise<#1> | Future<#1>) -> #1",
  "unwrap(Optional<#1> | Option<#1> | Result<#1, …>) -> #1",
]
