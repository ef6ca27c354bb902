import ./helpers { problems }
import ./listing { read_listing }

test "a generic parent is given to every such type, and brings in its own parents and uses" {
  library = read_listing("""
    type Bitmap extends Image
    Iterable<T>.first() -> T
    type List<T> extends Iterable<T>, Sized
    type Stack<T> extends List<T>
    type T[] extends List<T>
    scan(List<Image>) -> Stack<Bitmap>
    Stack<T>.items() -> T[]
    """).library
  for name in ["Stack<Bitmap>", "Bitmap[]"] {
    expect library.hierarchy.lineage(name).sorted()
      == [Text(name), "Iterable<Bitmap>", "List<Bitmap>", "Sized"].sorted()
  }

  expect library.functions.filter(it => it.name == "first").map(it => it.signature()).sorted()
    == ["Iterable<Bitmap>.first() -> Bitmap", "Iterable<Image>.first() -> Image"]
  expect not library.fits("List<Bitmap>", "List<Image>")
  expect not library.fits("List<Bitmap>", "Stack<Bitmap>")
}

test "a parent's variables are among the child's, and inside brackets" {
  expect problems("type Box<T> extends List<U>\ntype Box extends T[]\ntype Box<T> extends T") == [
    "1: A parent has the variable U, and Box<T> doesn't.",
    "2: A parent has the variable T, and Box doesn't.",
    "3: A parent can only have the variable T inside brackets.",
  ]
  expect problems("type Map<K, V> extends Set<K>\ntype A extends Ordered<A>").is_empty()
}

test "a circle of generic lines is reported whether or not a type matches them" {
  matching = each("", "f() -> Stack<Row>\ng() -> Pair<Row, Key>")
  expect problems("""
    type Stack<T> extends List<T>
    type List<T> extends Stack<T>
    type Pair<A, B> extends Pair<B, A>
    {matching}
    """)
    == [
      "2: Extending Stack<T> would make List<T> its own ancestor.",
      "3: Extending Pair<B, A> would make Pair<A, B> its own ancestor.",
    ]
}

test "of a plain line and a generic one that make a circle, the later is skipped whole" {
  (plain, generic) = ("type List<Row> extends Stack<Row>", "type Stack<T> extends Sized, List<T>")
  expect problems("{generic}\n{plain}")
    == ["2: Extending Stack<Row> would make List<Row> its own ancestor."]
  expect read_listing("{generic}\n{plain}").library.types.keys() == ["Sized"]

  source = "type Stack<Key>\n{plain}\n{generic}\ntype List<T> extends Stack<T>"
  expect problems(source) == ["3: Extending List<Row> would make Stack<Row> its own ancestor."]
  expect read_listing(source).library.types.keys() == ["Stack<Key>", "List<Row>", "Stack<Row>"]
}

test "a circle is found even if only a use brings its type in" {
  expect problems("""
    type Left<T, Key> extends Right<T, Key>
    type Right<Row, T> extends Left<Row, T>
    type List<Row>
    List<T>.keyed() -> Left<T, Key>
    """)
    == ["2: Extending Left<Row, Key> would make Right<Row, Key> its own ancestor."]
}

test "parents that nest ever deeper stop at what's written" {
  listing = read_listing("type Box<T> extends Box<List<T>>\ntype Box<Row>\ntype List<Row>")
  expect listing.problems.is_empty()
  expect listing.library.hierarchy.lineage("Box<Row>")
    == ["Box<Row>", "Box<List<Row>>", "Box<List<List<Row>>>"]
}

test "a generic line's note goes to each type that has none of its own" {
  types = read_listing("""
    type Box<Row>  # Before.
    type Box<T>  # Shared.
    type Box<Key>  # After.
    f(Box<Text>)
    """).library.types
  expect types.map((name, info) => "{name} {info.note}")
    == ["Box<Row> Before.", "Box<Key> After.", "Box<Text> Shared."]
}
