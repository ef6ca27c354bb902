import ../rules/library { TypeInfo }
import ./helpers { problems }

test "types, functions, notes and questions are read" {
  listing = read_listing("""
    # A heading
    try FileName, Size -> File

    type File extends Reader, Writer  # An open file.
    open(FileName) -> File;// Opens it.
    def fill(size: Size, color: Text = "#fff") -> Image:
    """)
  library = listing.library
  expect listing.problems.is_empty()
  expect listing.questions == [Question { line: 2, have: ["FileName", "Size"], goal: "File" }]
  expect library.types.keys().sorted()
    == ["File", "FileName", "Image", "Reader", "Size", "Text", "Writer"]
  expect library.types.get("File")
    == TypeInfo { parents: ["Reader", "Writer"], note: "An open file." }
  expect library.functions.map(function => function.note) == ["Opens it.", ""]
  expect library.fits("File", "Writer") and not library.fits("Writer", "File")
}

test "bad lines are reported in order, and the rest are kept" {
  source = "try A -> Nope\nf(A) -> B\nwhat?\nf(other: A) -> B\nf(B) -> B\ntry A"
  expect problems(source) == [
    "1: No other line mentions Nope.",
    "3: Write a function like open(FileName) -> File, or begin with “type”.",
    "4: This repeats line 2.",
    "6: Write a question like try FileName -> Thumbnail.",
  ]
  expect read_listing(source).library.functions.size == 2
}

test "a line that would close a circle is skipped whole" {
  source = "type A extends B\ntype B extends C, A"
  expect problems(source) == ["2: Extending A would make B its own ancestor."]
  expect read_listing(source).library.types.keys() == ["A", "B"]
}

expect problems("\u{feff}type\tA\r\nf(a:\u{a0}A) -> B\r\n").is_empty()

test "a type that's followed by a zero-width space is still that type" {
  expect read_listing("f(A) -> B\u{200b}\ng(B) -> C").library.types.keys() == ["A", "B", "C"]
}

test "a listing reads the same as any that looks like it" {
  source = "type Café extends A # Note\ndef Café.f(a: A) -> B;// Note\ntry Café -> B"
  var lookalikes: List<Text> = [source.replace("é", "e\u{301}")]
  for space in ["\t", "\u{a0}", "\u{2002}", "\u{2009}", "\u{202f}", "\u{3000}"] {
    lookalikes.push(source.replace(" ", space))
  }

  for unseen in ["\u{ad}", "\u{200b}", "\u{200e}", "\u{2060}", "\u{feff}"] {
    for piece in ["type", "fé", ".", "(", "A", ")", "->", "B", "#", "//"] {
      lookalikes.push(source.replace(piece, "{unseen}{piece}{unseen}"))
    }
  }

  for lookalike in lookalikes {
    listing = read_listing(lookalike)
    library = listing.library
    expect listing.problems.is_empty()
    expect library.types.keys() == ["Café", "A", "B"] and library.fits("Café", "A")
    expect library.functions.map(function => function.signature()) == ["Café.f(A) -> B"]
    expect listing.questions == [Question { line: 3, have: ["Café"], goal: "B" }]
  }
}

test "a note keeps the joiners that its emoji need" {
  expect read_listing("f() # 👩\u{200d}🍳").library.functions[0].note == "👩\u{200d}🍳"
}

test "a bracket or a comment's sign in a default's quotes is plain text" {
  listing = read_listing(
    `split(text: Text, close: Text = ")", mark: Text = " #", tail: Text = ' //') -> Parts`
      + "  # Doesn't trim."
  )
  expect listing.problems.is_empty()
  expect listing.library.functions is [function]
    and function.signature() == "split(Text) -> Parts"
    and function.options.map(option => option.name) == ["close", "mark", "tail"]
    and function.note == "Doesn't trim."
}

expect problems(`split(text: Text, sep: Text = ") -> Parts`)
  == [`1: The brackets or quotes in “text: Text, sep: Text = "” don't pair up.`]

type Digit = Int where 0 <= it <= 4

// Follows the parents that the reference shows, one link at a time.
fn descends(library: Library, low: Str, high: Str) -> Bool {
  low == high
    or (library.types.get(low) is some(info)
      and info.parents.any(parent => descends(library, parent, high)))
}

test "a type fits just the types that its “extends” lines lead to" (links: List<(Digit, Digit)>) {
  listing = read_listing(links.map(((low, high)) => "type T{low} extends T{high}").join("\n"))
  for index, (low, high) in links {
    is_skipped = listing.problems.any(problem => problem.line == index + 1)
    expect if is_skipped {
      listing.library.fits("T{high}", "T{low}")
    } else {
      listing.library.fits("T{low}", "T{high}")
    }
  }

  for low in 0..=4 {
    for high in 0..=4 {
      expect listing.library.fits("T{low}", "T{high}")
        == descends(listing.library, "T{low}", "T{high}")
    }
  }
}

fn leads_up(links: [(Digit, Digit)], low: Digit, high: Digit) -> Bool {
  low == high or links.any(((child, parent)) => child == low and leads_up(links, parent, high))
}

test "lines with two parents agree with a plain list of links" (
  lines: List<(Digit, Digit, Digit)>,
) {
  var links = List<(Digit, Digit)>(), skipped = List<Size>(), source = ""
  for index, (child, first, second) in lines {
    source.add("type T{child} extends T{first}, T{second}\n")
    if leads_up(links, first, child) or leads_up(links, second, child) {
      skipped.push(index + 1)
    } else {
      links.extend([(child, first), (child, second)])
    }
  }

  listing = read_listing(source)
  expect listing.problems.map(problem => problem.line) == skipped
  for low in 0..=4 {
    for high in 0..=4 {
      expect listing.library.fits("T{low}", "T{high}") == leads_up(links, low, high)
    }
  }
}

type Word = unit | units | nothing | void | other

fn spelled(word: Word) -> Text { ["Unit", "List<Unit>", "None", "void", "Meter"][Int(word)] }

type Mention = alone(Word) | link(Word, Word) | unreadable(Word) | need(Word) | made(Word)

test "a result is real unless it's a word for nothing, as Unit is until it's declared" (
  mentions: List<Mention>,
) {
  var lines = List<Text>(), results = List<Text?>(), naming_unit = List<Size>()
  for at, mention in mentions {
    if mention is :alone(:unit) | :link(:unit, _) | :link(_, :unit) { naming_unit.push(at + 1) }
    lines.push(match mention {
      :alone(word) => "type {spelled(word)}"
      :link(child, parent) => "type {spelled(child)} extends Base, {spelled(parent)}"
      :unreadable(word) => "type {spelled(word)} extends ?"
      :need(word) => "f{at}({spelled(word)})  # type Unit"
      :made(word) => "f{at}() -> {spelled(word)}"
    })
  }

  listing = read_listing(lines.join("\n"))
  is_declared = naming_unit.any(line => listing.problems.all(problem => problem.line != line))
  for mention in mentions {
    match mention {
      :made(:unit) if is_declared => results.push("Unit")
      :need(_) | :made(:unit | :nothing | :void) => results.push(none)
      :made(word) => results.push(spelled(word))
      else => {}
    }
  }

  expect listing.library.functions.map(function => function.returns) == results
}

test "Unit is declared and returned in any spelling, and the types keep their order" {
  library = read_listing("f(A): Unit\ng(B) → Unit\nh() -> ()\ntype\tUn\u{200b}it;").library
  expect library.functions.map(function => function.signature())
    == ["f(A) -> Unit", "g(B) -> Unit", "h()"]
  expect library.types.keys() == ["A", "Unit", "B"]
}

const scraps: List<Text> = [
  "type ", "try ", " extends ", "new ", "A", "é", "f", ".", "(", ")", "<", ">", "[", "]", ",", ":",
  "->", "?", "=", "\"", " ", "#", "//", "\n",
]

test "no jumble of the notation's pieces makes the reader panic" (picks: List<u8>) {
  source = picks.map(pick => scraps[Int(pick) % scraps.size]).join("")
  expect read_listing(source).problems.size <= source.lines().size
}

fn jumble(picks: [u8]) -> Text {
  pieces = scraps.filter(scrap => scrap != "\n") + ["'", " #", " //", ";", "\{", "}", "\\"]
  picks.map(pick => pieces[Int(pick) % pieces.size]).join("")
}

test "a line reads the same whatever its defaults' quotes and its comment hold" (
  defaults: List<(Bool, List<u8>)>,
  comment: List<u8>,
) {
  var plain = "", filled = ""
  for (is_single, picks) in defaults {
    quote = if is_single { "'" } else { `"` }
    plain.add(", b?: B")
    filled.add(", b: B = {quote}{jumble(picks).replace(quote, "")}{quote}")
  }

  note = jumble(comment)
  var expected = read_signature("f(A{plain}) -> C").as_written(Scope {})
  expected.note = note.trim()
  for sign in ["#", "//"] {
    expect read_listing("f(A{filled}) -> C {sign}{note}").library.functions == [expected]
  }
}

test "a quote that's never closed is reported, even if the comment has an apostrophe" {
  default = each("'", `"`) + each("", ")", " #", "a")
  comment = each("", "# Doesn't trim.", "# Splits (doesn't trim)", `// Splits (as at "," or ';')`)
  listing = read_listing("f(a: A = {default}) -> B  {comment}\ng(B) -> C")
  expect listing.problems.map(problem => problem.line) == [1]
  expect listing.library.functions.map(function => function.name) == ["g"]
}

// The lines of a listing that are skipped, and then each of its own functions and uses.
fn outline(source: Str) -> List<Text> {
  own = read_listing(source).library.functions.filter(function => not function.is_built_in)
  problems(source) + own.map(function => function.signature())
}

test "async puts any result in a Future, and changes nothing else about any kind of line" {
  line = each(
    "f(A) -> _",
    "Image.f(self, size?: Size): _",
    "static Image.f() -> _",
    "os.f(List<T>) -> _",
    "f<T>(T) -> _",
    "new Image(Size) -> _",
  )
  for made in ["Row", "B", "T", "T[]", "Row?", "Promise<Row>[]", "Promise<Row>?", "Futures<Row>"] {
    source = "{line.replace("_", made)}\ntype List<Row>\ntype Row[]"
    expected = outline(source).map(it => match it.cut_text(") -> ") {
      (call, some(result)) => "{call}) -> Future<{result}>"
      else => it
    })

    for words in ["async", "async def", "pub async fn", "export async function"] {
      expect outline("{words} {source}") == expected
    }
  }
}

test "async leaves a Promise, a Future and no result as they are" {
  made = each("Promise<Row>", "Promise<void>", "Promise", "Future[Row]", "None", "void", "Unit")
  for line in ["f(Url) -> {made}", "f(Url)"] { expect outline("async {line}") == outline(line) }
}

expect outline("async f() -> Unit\ntype Unit") == ["f() -> Future<Unit>"]
expect outline("def async(Url) -> Row") == ["async(Url) -> Row"]

expect outline("async f<Future>(List<Future>) -> Row\ntype List<Key>")
  == ["1: The variable Future can't be part of the name “Future<Row>”."]

// Any of these could be a module or a type.
table Small | spelled: Str {
  plain     | "path"
  dotted    | "os.path"
  module    | "os"
  foreign   | "файл"
}

type Form = bare | generic | static | with_self | with_typed_this

// The ways that a line can have a name, of which only the first six write it.
table Writing | line: Str                     | is_written: Bool {
  need        | "g#(_)"                       | true
  option      | "g#(a?: _)"                   | true
  result      | "g#() -> _"                   | true
  inside      | "g#(List<T>) -> Map<T, _[]>"  | true
  declared    | "type _"                      | true
  parent      | "type Child extends _"        | true
  head        | "g#() -> _[Row]"              | false
  variable    | "g#[path](list[path]) -> Row" | false
  unreadable  | "g#(_) -> ?"                  | false
  circle      | "type _ extends _"            | false
  question    | "try _ -> _"                  | false
  comment     | "g#()  # _"                   | false
}

type Entry = call(Small, Form) | other(Small, Writing)
type Entries = List<Entry> where it.size <= 8

test "a small name is the receiver just when it's a written type, or its line lists self" (
  entries: Entries,
) {
  var lines: List<Text> = ["type Box<Row>"]
  for at, entry in entries {
    lines.push(match entry {
      :call(name, :bare) => "{name.spelled}.f{at}(Box<Row>)"
      :call(name, :generic) => "{name.spelled}.f{at}(Box<T>)"
      :call(name, :static) => "static {name.spelled}.f{at}(Box<Row>)"
      :call(name, :with_self) => "{name.spelled}.f{at}(&self, Box<Row>)"
      :call(name, :with_typed_this) => "{name.spelled}.f{at}(this: {name.spelled}, Box<Row>)"
      :other(name, writing) => writing.line.replace_first("#", "{at}").replace("_", name.spelled)
    })
  }

  written = entries.filter_map(entry => match entry {
    :call(name, :with_self | :with_typed_this) => some(name)
    :other(name, writing) if writing.is_written => some(name)
    else => none
  })

  library = read_listing(lines.join("\n")).library
  for at, entry in entries {
    :call(name, form) = entry else continue
    is_method = form != :static and written.has(name)
    expect library.functions.filter(it => it.title() == "{name.spelled}.f{at}") is [function]
      and function.is_method() == is_method
      and function.needs.map(need => need.type_name).join(", ")
        == if is_method { "{name.spelled}, Box<Row>" } else { "Box<Row>" }
    expect written.has(name) or not library.types.has(name.spelled)
  }
}

test "a line that's skipped as a circle or a repeat doesn't make a module a type" {
  skipped = each("type os extends os", "os.name(like?: os) -> Text")
  expect read_listing("os.name() -> Text\n{skipped}").library.functions is [function]
    and function.needs.is_empty()
}

test "a variable with a small letter isn't the written type of that name" {
  library = read_listing("item.first[item](list[item]) -> item\ntype list[Row]\ntype item").library
  expect library.functions is [function] and function.needs.size == 1
}

expect problems("os.show(self: Image)\nself.show(self)\nself.hide()") == [
  "1: The receiver can't be both os and Image.",
  "2: Write the type's own name in place of “self”.",
]

expect read_listing("static str.show(self)").library.functions.is_empty()
