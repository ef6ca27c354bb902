import ../notation/listing { read_listing }
import ./helpers { tray_of }

fn uses(source: Str) -> List<Text> {
  library = read_listing(source).library
  library.functions.filter(it => it.origin is not none).map(it => it.signature())
}

test "a need matches what's written, even inside brackets, and what another use brings in" {
  expect uses("""
    Iterator<T>.count() -> Count
    List<T>.iter() -> Iterator<T>
    cache(Map<Key, List<Row>>, skip?: List<Key>)
    """)
    == [
      "Iterator<Row>.count() -> Count",
      "Iterator<Key>.count() -> Count",
      "List<Row>.iter() -> Iterator<Row>",
      "List<Key>.iter() -> Iterator<Key>",
    ]
}

test "a result matches only what's written" {
  expect uses("""
    type Set<Row>
    type Box<Key>
    Set<T>.box() -> Box<T>
    new Box<T>(T)
    """)
    == ["Set<Row>.box() -> Box<Row>", "new Box<Key>(Key) -> Box<Key>"]
}

test "a variable stands only for a written type, and never for void or None" {
  source = """
    pages() -> List<Page>
    List<T>.chunks() -> List<List<T>>
    close() -> Promise<void>
    blanks(List<void>, List<None>)
    """
  expect uses(source) == [
    "List<Page>.chunks() -> List<List<Page>>",
    "List<List<Page>>.chunks() -> List<List<List<Page>>>",
  ]
}

test "a question or a line that's skipped writes no type" {
  line = each(
    "try List<Row> -> Count",
    "f(List<Row>) -> ?",
    "f(List<Row>) -> Set<T>",
    "type List<Row> extends List<Row>",
    "g(like?: List<Row>)",
  )
  expect uses("g()\nList<T>.size() -> Count\n{line}").is_empty()
}

test "a variable is one type throughout a call, though an argument may be its subtype" {
  source = """
    type Bitmap extends Image
    type List<Bitmap>
    type List<Image>
    List<T>.plus(item: T) -> List<T>
    """
  for (have, made) in [
    (["List<Image>", "Bitmap"], "List<Image>"),
    (["List<Bitmap>", "Image"], ""),
  ] {
    tray = tray_of(source, have.map(name => Text(name)))
    possible = tray.library.functions.filter(it => tray.lacks(it).is_empty())
    expect possible.filter_map(it => it.returns).join(" ") == made
  }
}

test "where two lines give the same use, a plain one wins, and otherwise the earlier" {
  listing = read_listing("""
    type Pair<Row, Row>
    type Pair<Key, Key>
    Pair<T, T>.left() -> T  # Earlier.
    Pair<A, B>.left(or?: Spare<B>) -> A  # Later.
    Pair<Key, Key>.left() -> Key  # Plain.
    Spare<T>.size() -> Count
    """)
  expect listing.problems.is_empty()
  expect listing.library.functions.map(it => "{it.signature()} {it.note}")
    == ["Pair<Row, Row>.left() -> Row Earlier.", "Pair<Key, Key>.left() -> Key Plain."]
}

test "the earlier line wins even if the later one's use is found first" {
  library = read_listing("""
    f(List<T>) -> Box<List<T>>  # Earlier.
    f<T>(T, or?: Spare<T>) -> Box<T>  # Later.
    type Box<List<Row>>
    Spare<T>.size() -> Count
    """).library
  expect library.functions.map(it => it.note) == ["Earlier."]
}

expect uses("type List<Row>\nList<T>.sort(by?: Order<T>)\nOrder<T>.flip() -> Order<T>")
  == ["List<Row>.sort()", "Order<Row>.flip() -> Order<Row>"]

test "a use that gives an undeclared Unit has no result" {
  source = "type Task<Unit>\nTask<T>.join() -> T"
  expect uses(source) == ["Task<Unit>.join()"]
  expect uses("{source}\ntype Unit") == ["Task<Unit>.join() -> Unit"]
}

test "a large listing has each of its uses once" {
  var source = "List<T>.iter() -> Iterator<T>\nIterator<T>.next() -> T?\n"
  for at in 0..1000 {
    source.add("load{at}() -> Promise<Map<Key{at}, List<Row{at}>>>\nMap<Key{at}, T>.get() -> T\n")
  }

  // Each load has an await, a get, an iter, a next and an unwrap.
  expect uses(source).size == 5000
}
