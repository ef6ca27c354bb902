// Reads a whole listing: a function, a type or a question on each line.
import unicode
import ../rules/library { Library }
import ./signature { read_signature }
import ./words { Unreadable, mask_quotes, read_type, read_types }

// A starting tray and a goal that the listing's author thought worth trying.
pub data Question { key line: Size, have: List<Text>, goal: Text }

// A line that was skipped, and why. `width` is its size in bytes, for marking it in the editor.
pub data Problem { key line: Size, width: Size, reason: Text }

pub data Listing { library: Library, questions: List<Question> = [], problems: List<Problem> = [] }

// `lines` has the line on which each signature was first given.
type Reader { listing: Listing, is_unit_declared: Bool, lines: Map<Text, Int> = Map() }

// One bad line in a long paste shouldn't lose the rest, so it's reported and skipped.
pub fn read_listing(source: Str) -> Listing {
  lines = source.lines()
  parts = lines.map(text => cut_note(text))
  is_unit_declared = declares_unit(parts.filter_map(part => part.0.strip_prefix("type ")))
  var reader = Reader { listing: Listing { library: Library() }, is_unit_declared }
  for index, text in lines {
    (code, note) = parts[index]
    reader.read_line(code, note, index + 1) catch e {
      reader.listing.problems.push(Problem { line: index + 1, width: text.size, reason: e.reason })
    }
  }

  var listing = take reader.listing
  listing.check_questions(lines)
  listing.problems.sort_by(problem => problem.line)
  listing
}

// A function may come before the line that declares its Unit, so the declarations are tried first.
fn declares_unit(declarations: [Str]) -> Bool {
  if not declarations.any(text => text.contains("Unit")) { return false }

  var library = Library()
  for text in declarations {
    read_declaration(edit library, text, "") catch Unreadable(_) { continue }
  }

  library.types.has("Unit")
}

fn Reader.read_line(edit self, code: Str, note: Str, line: Size) {
  if code.is_empty() { return }

  if code.strip_prefix("type ") is some(rest) {
    read_declaration(edit @listing.library, rest, note)
  } else if code.strip_prefix("try ") is some(rest) {
    @listing.questions.push(read_question(rest, line))
  } else {
    @read_function(code, note, line)
  }
}

// Parts a line's code from its comment, and drops any ";" or ":" that ended the code.
fn cut_note(text: Str) -> (Text, Str) {
  (code, note) = find_note(text)
  plain = as_it_looks(code)
  bare = plain.trim()
  (bare.strip_suffix(";") else bare.strip_suffix(":") else bare, unicode.trim(note))
}

// Text that's copied from a web page or a file often has odd spaces, or characters that can't be
// seen. They mustn't make two types of one.
fn as_it_looks(text: Str) -> Text {
  if text.bytes.all(byte => byte is ' '..='~') { return text }

  var plain = ""
  for letter in text.chars {
    if unicode.is_default_ignorable(letter) { continue }
    plain.push_char(if letter.is_space() { ' ' } else { letter })
  }

  unicode.nfc(plain)
}

// A comment's sign has to be outside quotes, and to begin a word.
fn find_note(text: Str) -> (Str, Str) {
  var begins_word = true
  for (at, letter) in unicode.char_indices(mask_quotes(text)) {
    if unicode.is_default_ignorable(letter) { continue }
    if begins_word and letter == '#' { return (text[..at], text[at + 1..]) }
    if begins_word and text.bytes[at..].starts_with("//") { return (text[..at], text[at + 2..]) }
    begins_word = letter.is_space() or letter == ';'
  }

  (text, "")
}

fn read_declaration(edit library: Library, text: Str, note: Str) {
  (child_text, parents_text) = text.cut_text(" extends ")
  declare(edit library, read_type(child_text), read_types(parents_text else ""), note)
}

fn declare(edit library: Library, child: Str, parents: [Text], note: Str) {
  spec before = old library
  claim fails == any parent in parents { before.fits(parent, child) }
  claim if fails { identical(library, before) }

  // The only new fits are those that go up from the child to one of its parents.
  claim if succeeds {
    every low: Text, high: Text {
      library.fits(low, high)
        == (before.fits(low, high)
          or (before.fits(low, child) and any parent in parents { before.fits(parent, high) }))
    }
  }

  // All the parents are checked first, so that a skipped line leaves nothing behind.
  if parents.first_where(parent => library.fits(parent, child)) is some(parent) {
    fail Unreadable { reason: "Extending {parent} would make {child} its own ancestor." }
  }

  library.add_type(child, note)
  for parent in parents { _ = library.add_parent(child, parent) }
}

fn Reader.read_function(edit self, text: Str, note: Str, line: Size) {
  var function = read_signature(text, is_unit_declared: @is_unit_declared)
  signature = function.signature()
  if @lines.get(signature) is some(first) {
    fail Unreadable { reason: "This repeats line {first}." }
  }

  @lines[signature] = line
  function.note = note
  @listing.library.add_function(function)
}

fn read_question(text: Str, line: Size) -> Question {
  spelled = text.replace("→", "->")
  (have, some(goal)) = spelled.cut_text("->")
    else fail Unreadable { reason: "Write a question like try FileName -> Thumbnail." }
  Question { line, have: read_types(have), goal: read_type(goal) }
}

// A question may come before the lines that mention its types, so this waits until the end.
fn Listing.check_questions(edit self, lines: [Str]) {
  for question in replace(edit @questions, []) {
    names = question.have + [question.goal]
    if names.first_where(name => not @library.types.has(name)) is some(unknown) {
      reason = "No other line mentions {unknown}."
      @problems.push(Problem { line: question.line, width: lines[question.line - 1].size, reason })
    } else {
      @questions.push(question)
    }
  }
}
