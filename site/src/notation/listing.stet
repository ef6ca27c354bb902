// Reads a whole listing: a function, a type or a question on each line.
import unicode
import ../rules/generic { Declaration, Generic }
import ../rules/library { Library }
import ./signature { read_signature }
import ./variables { declared_by, function_variables }
import ./words { Unreadable, mask_quotes, read_type, read_types }

// A starting tray and a goal that the listing's author thought worth trying.
pub data Question { key line: Size, have: List<Text>, goal: Text }

// A line that was skipped, and why. `width` is its size in bytes, for marking it in the editor.
pub data Problem { key line: Size, width: Size, reason: Text }

pub data Listing { library: Library, questions: List<Question> = [], problems: List<Problem> = [] }

type Reader {
  listing: Listing,
  // Which of Unit and the capital letters are taken for types.
  declared: Set<Text>,
  // Those of them that an accepted line has declared.
  confirmed: Set<Text> = Set(),
  // The line on which each signature was first given.
  lines: Map<Text, Int> = Map(),
}

// One bad line in a long paste shouldn't lose the rest, so it's reported and skipped.
pub fn read_listing(source: Str) -> Listing {
  lines = source.lines()
  parts = lines.map(text => cut_note(text))
  var declared = declared_names(parts.filter_map(part => part.0.strip_prefix("type ")))
  loop {
    var reader = Reader { listing: Listing { library: Library() }, declared }
    for index, text in lines {
      (code, note) = parts[index]
      reader.read_line(code, note, index + 1) catch e {
        reader.listing.problems.push(Problem {
          line: index + 1,
          width: text.size,
          reason: e.reason,
        })
      }
    }

    // A line that was skipped declares nothing, which changes how the others read.
    if not reader.confirmed.has_all(declared) {
      declared.retain_all(reader.confirmed)
      continue
    }

    var listing = take reader.listing
    listing.check_questions(lines)
    listing.problems.sort_by(problem => problem.line)
    return listing
  }
}

// A function may come before the line that declares its Unit or its A, so those are looked for
// first.
fn declared_names(declarations: [Str]) -> Set<Text> {
  var names = Set<Text>()
  for text in declarations {
    declaration = read_declaration(text, "") catch Unreadable(_) { continue }
    names.extend(declared_by(declaration))
  }

  names
}

fn Reader.read_line(edit self, code: Str, note: Str, line: Size) {
  if code.is_empty() { return }

  if code.strip_prefix("type ") is some(rest) {
    declaration = read_declaration(rest, note)
    declare(edit @listing.library, declaration.child, declaration.parents, note)
    @confirmed.extend(declared_by(declaration))
  } else if code.strip_prefix("try ") is some(rest) {
    @listing.questions.push(read_question(rest, line))
  } else {
    @read_function(code, note, line)
  }
}

// Parts a line's code from its comment, and drops any ";" or ":" that ended the code.
fn cut_note(text: Str) -> (Text, Str) {
  (code, note) = find_note(text)
  plain = as_it_looks(code)
  bare = plain.trim()
  (bare.strip_suffix(";") else bare.strip_suffix(":") else bare, unicode.trim(note))
}

// Text that's copied from a web page or a file often has odd spaces, or characters that can't be
// seen. They mustn't make two types of one.
fn as_it_looks(text: Str) -> Text {
  if text.bytes.all(byte => byte is ' '..='~') { return text }

  var plain = ""
  for letter in text.chars {
    if unicode.is_default_ignorable(letter) { continue }
    plain.push_char(if letter.is_space() { ' ' } else { letter })
  }

  unicode.nfc(plain)
}

// A comment's sign has to be outside quotes, and to begin a word.
fn find_note(text: Str) -> (Str, Str) {
  var begins_word = true
  for (at, letter) in unicode.char_indices(mask_quotes(text)) {
    if unicode.is_default_ignorable(letter) { continue }
    if begins_word and letter == '#' { return (text[..at], text[at + 1..]) }
    if begins_word and text.bytes[at..].starts_with("//") { return (text[..at], text[at + 2..]) }
    begins_word = letter.is_space() or letter == ';'
  }

  (text, "")
}

fn read_declaration(text: Str, note: Str) -> Declaration {
  (child_text, parents_text) = text.cut_text(" extends ")
  Declaration { child: read_type(child_text), parents: read_types(parents_text else ""), note }
}

fn declare(edit library: Library, child: Str, parents: [Text], note: Str) {
  spec before = old library
  claim fails == any parent in parents { before.fits(parent, child) }
  claim if fails { identical(library, before) }

  // The only new fits are those that go up from the child to one of its parents.
  claim if succeeds {
    every low: Text, high: Text {
      library.fits(low, high)
        == (before.fits(low, high)
          or (before.fits(low, child) and any parent in parents { before.fits(parent, high) }))
    }
  }

  // All the parents are checked first, so that a skipped line leaves nothing behind.
  if parents.first_where(parent => library.fits(parent, child)) is some(parent) {
    fail Unreadable { reason: "Extending {parent} would make {child} its own ancestor." }
  }

  library.add_type(child, note)
  for parent in parents { _ = library.add_parent(child, parent) }
}

fn Reader.read_function(edit self, text: Str, note: Str, line: Size) {
  var function = read_signature(text, is_unit_declared: @declared.has("Unit"))
  function.note = note
  variables = function_variables(function, @declared)
  signature = if variables.is_empty() {
    function.signature()
  } else {
    Generic { function, variables }.signature()
  }

  if @lines.get(signature) is some(first) {
    fail Unreadable { reason: "This repeats line {first}." }
  }

  @lines[signature] = line
  if variables.is_empty() {
    @listing.library.add_function(function)
  } else {
    @listing.library.add_generic(Generic { function, variables })
  }
}

fn read_question(text: Str, line: Size) -> Question {
  spelled = text.replace("→", "->")
  (have, some(goal)) = spelled.cut_text("->")
    else fail Unreadable { reason: "Write a question like try FileName -> Thumbnail." }
  Question { line, have: read_types(have), goal: read_type(goal) }
}

// A question may come before the lines that mention its types, so this waits until the end.
fn Listing.check_questions(edit self, lines: [Str]) {
  for question in replace(edit @questions, []) {
    names = question.have + [question.goal]
    if names.first_where(name => not @library.types.has(name)) is some(unknown) {
      reason = "No other line mentions {unknown}."
      @problems.push(Problem { line: question.line, width: lines[question.line - 1].size, reason })
    } else {
      @questions.push(question)
    }
  }
}
