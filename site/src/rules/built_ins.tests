import ../notation/listing { read_listing }

fn steps(source: Str) -> List<Text> {
  read_listing(source).library.functions.filter(it => it.is_built_in).map(it => it.signature())
}

test steps {
  "f() -> Promise<Row>"        => ["await(Promise<Row>) -> Row"]
  "f() -> Future[Row[]]"       => ["await(Future[Row[]]) -> Row[]"]
  "f() -> Row?"                => ["unwrap(Optional<Row>) -> Row"]
  "f(Option[Row])"             => ["unwrap(Option[Row]) -> Row"]
  "f() -> Result<Row, Error>"  => ["unwrap(Result<Row, Error>) -> Row"]
  "f() -> Result<Row, void>"   => ["unwrap(Result<Row, void>) -> Row"]
  "f() -> Promise<Unit>"       => ["await(Promise<Unit>)"]
  "f() -> Promise<void>"       => []
  "f() -> Result<None, Error>" => []
  "f(Promise, Result[], Promises<Row>, Row?) -> io::Result<Row>" => []
}

expect steps("f() -> Promise<Row | null>")
  == ["await(Promise<Optional<Row>>) -> Optional<Row>", "unwrap(Optional<Row>) -> Row"]

test "a step opens what a use or a parent brings in, if what's inside is written" {
  expect steps("type Task<T> extends Promise<T>\nf() -> Task<Row>")
    == ["await(Promise<Row>) -> Row"]
  source = "type Query<User>\nQuery<T>.all() -> Promise<List<T>>"
  expect steps(source).is_empty()
  expect steps("{source}\ntype List<User>") == ["await(Promise<List<User>>) -> List<User>"]
}

test "a step gives way only to a function that needs just its type and gives the same result" {
  source = "type Row extends Base\nf() -> Row?\ng() -> Key?"
  for line in ["Optional<Row>.get() -> Row", "get(Optional<Row>, or?: Row) -> Row"] {
    expect steps("{source}\n{line}") == ["unwrap(Optional<Key>) -> Key"]
  }

  expect steps("{source}\nOptional<T>.get() -> T").is_empty()
  for line in ["Optional<T>.or(T) -> T", "Optional<Row>.get() -> Base", "Optional<T>.drop()"] {
    expect steps("{source}\n{line}") == steps(source) and steps(source).size == 2
  }
}

expect steps("type Promise<Row> extends Promise<Row>").is_empty()

// Saved work has these, so they mustn't change.
expect BuiltIn.all.map(step => step.generic().signature()) == [
  "await(Promise<#1> | Future<#1>) -> #1",
  "unwrap(Optional<#1> | Option<#1> | Result<#1, …>) -> #1",
]
