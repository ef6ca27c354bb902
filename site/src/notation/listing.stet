// Reads a whole listing: a function, a type or a question on each line.
import unicode
import ../rules/generic { Declaration, Generic, Statements }
import ../rules/library { Library }
import ../rules/scope { Scope }
import ./assembly { Assembly, assemble }
import ./signature { read_signature }
import ./variables { declaration_variables, declared_by, function_variables }
import ./words { Unreadable, mask_quotes, read_type, read_types }

// A starting tray and a goal that the listing's author thought worth trying.
pub data Question { key line: Size, have: List<Text>, goal: Text }

// A line that was skipped, and why. `width` is its size in bytes, for marking it in the editor.
pub data Problem { key line: Size, width: Size, reason: Text }

pub data Listing { library: Library, questions: List<Question> = [], problems: List<Problem> = [] }

type Reader {
  scope: Scope,
  // What each line says, or why it's skipped.
  statements: Statements = Map(),
  questions: List<Question> = [],
  reasons: Map<Size, Text> = Map(),
  // The line on which each signature was first given.
  lines: Map<Text, Int> = Map(),
}

// One bad line in a long paste shouldn't lose the rest, so it's reported and skipped.
pub fn read_listing(source: Str) -> Listing {
  lines = source.lines()
  parts = lines.map(text => cut_note(text))
  var declared = declared_names(parts.filter_map(part => part.0.strip_prefix("type ")))
  loop {
    var reader = Reader { scope: Scope { declared } }
    for index, (code, note) in parts {
      reader.read_line(code, note, index + 1) catch e { reader.reasons[index + 1] = e.reason }
    }

    Assembly { library, refused } = assemble(reader.statements, declared)
    for line, reason in refused { reader.reasons[line] = reason }

    // A line that was skipped declares nothing, which changes how the others read.
    confirmed = reader.confirmed_names()
    if not confirmed.has_all(declared) {
      declared.retain_all(confirmed)
      continue
    }

    reader.check_questions(library)
    problems = reader.reasons
      .map((line, reason) => Problem { line, width: lines[line - 1].size, reason })
      .sorted_by(problem => problem.line)
    return Listing { library, questions: reader.questions, problems }
  }
}

// A function may come before the line that declares its Unit or its A, so those are looked for
// first.
fn declared_names(declarations: [Str]) -> Set<Text> {
  var names = Set<Text>()
  for text in declarations {
    declaration = read_declaration(text, "") catch Unreadable(_) { continue }
    names.extend(declared_by(declaration))
  }

  names
}

fn Reader.confirmed_names(self) -> Set<Text> {
  var names = Set<Text>()
  for line, statement in @statements {
    if statement is :declaration(it) and not @reasons.has(line) { names.extend(declared_by(it)) }
  }

  names
}

fn Reader.read_line(edit self, code: Str, note: Str, line: Size) {
  if code.is_empty() { return }

  if code.strip_prefix("type ") is some(rest) {
    var declaration = read_declaration(rest, note)
    declaration.variables = declaration_variables(declaration, @scope.declared)
    @statements[line] = :declaration(declaration)
  } else if code.strip_prefix("try ") is some(rest) {
    @questions.push(read_question(rest, line))
  } else {
    @read_function(code, note, line)
  }
}

// Parts a line's code from its comment, and drops any ";" or ":" that ended the code.
fn cut_note(text: Str) -> (Text, Str) {
  (code, note) = find_note(text)
  plain = as_it_looks(code)
  bare = plain.trim()
  (bare.strip_suffix(";") else bare.strip_suffix(":") else bare, unicode.trim(note))
}

// Text that's copied from a web page or a file often has odd spaces, or characters that can't be
// seen. They mustn't make two types of one.
fn as_it_looks(text: Str) -> Text {
  if text.bytes.all(byte => byte is ' '..='~') { return text }

  var plain = ""
  for letter in text.chars {
    if unicode.is_default_ignorable(letter) { continue }
    plain.push_char(if letter.is_space() { ' ' } else { letter })
  }

  unicode.nfc(plain)
}

// A comment's sign has to be outside quotes, and to begin a word.
fn find_note(text: Str) -> (Str, Str) {
  var begins_word = true
  for (at, letter) in unicode.char_indices(mask_quotes(text)) {
    if unicode.is_default_ignorable(letter) { continue }
    if begins_word and letter == '#' { return (text[..at], text[at + 1..]) }
    if begins_word and text.bytes[at..].starts_with("//") { return (text[..at], text[at + 2..]) }
    begins_word = letter.is_space() or letter == ';'
  }

  (text, "")
}

fn read_declaration(text: Str, note: Str) -> Declaration {
  (child_text, parents_text) = text.cut_text(" extends ")
  Declaration { child: read_type(child_text), parents: read_types(parents_text else ""), note }
}

fn Reader.read_function(edit self, text: Str, note: Str, line: Size) {
  var function = read_signature(text, scope: @scope)
  function.note = note
  variables = function_variables(function, @scope.declared)
  signature = if variables.is_empty() {
    function.signature()
  } else {
    Generic { function, variables }.signature()
  }

  if @lines.get(signature) is some(first) {
    fail Unreadable { reason: "This repeats line {first}." }
  }

  @lines[signature] = line
  @statements[line] = if variables.is_empty() {
    :function(function)
  } else {
    :generic(Generic { function, variables })
  }
}

fn read_question(text: Str, line: Size) -> Question {
  spelled = text.replace("→", "->")
  (have, some(goal)) = spelled.cut_text("->")
    else fail Unreadable { reason: "Write a question like try FileName -> Thumbnail." }
  Question { line, have: read_types(have), goal: read_type(goal) }
}

// A question may come before the lines that mention its types, so this waits until the end.
fn Reader.check_questions(edit self, library: Library) {
  for question in replace(edit @questions, []) {
    names = question.have + [question.goal]
    if names.first_where(name => not library.types.has(name)) is some(unknown) {
      @reasons[question.line] = "No other line mentions {unknown}."
    } else {
      @questions.push(question)
    }
  }
}
