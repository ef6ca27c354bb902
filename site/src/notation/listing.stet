// Reads a whole listing: a function, a type or a question on each line.
import unicode
import ../rules/expansion { written_types }
import ../rules/generic { Declaration, Statement, Statements }
import ../rules/library { Library }
import ../rules/scope { Scope }
import ./assembly { Assembly, assemble }
import ./owner { Owner }
import ./signature { read_signature }
import ./variables { declaration_variables, declared_by }
import ./words { Unreadable, mask_quotes, read_type, read_types }

// A starting tray and a goal that the listing's author thought worth trying.
pub data Question { key line: Size, have: List<Text>, goal: Text }

// A line that was skipped, and why. `width` is its size in bytes, for marking it in the editor.
pub data Problem { key line: Size, width: Size, reason: Text }

pub data Listing { library: Library, questions: List<Question> = [], problems: List<Problem> = [] }

type Reader {
  scope: Scope,
  // What each line says by itself, or why it's skipped.
  statements: Statements = Map(),
  questions: List<Question> = [],
  reasons: Map<Size, Text> = Map(),
  // The owners that are modules so far, and may yet turn out to be written types.
  modules: Map<Size, Owner> = Map(),
  // The line on which each signature was first given.
  lines: Map<Text, Int> = Map(),
}

// One bad line in a long paste shouldn't lose the rest, so it's reported and skipped.
//
// A circle only shows once the library is put together, and by then its line has had a say in how
// the others read. So this goes round until no skipped line has had one.
pub fn read_listing(source: Str) -> Listing {
  lines = source.lines()
  parts = lines.map(text => cut_note(text))
  var reader = Reader(parts, declared_names(parts.filter_map(part => part.0.strip_prefix("type "))))
  loop {
    scope = Scope {
      declared: copy reader.scope.declared,
      written: written_types(reader.statements),
    }

    (statements, has_new_receivers) = reader.with_receivers(scope)
    Assembly { library, refused, has_matches } = assemble(statements, scope)
    reader.skip(refused)

    // A skipped line writes no type. Only receivers and matches go by what's written, so with
    // neither, another round would give the same library.
    if not refused.is_empty() and (has_new_receivers or has_matches) { continue }

    // Nor does it declare a name, and without that name any line may read differently.
    confirmed = reader.confirmed_names()
    if confirmed != scope.declared {
      reader = Reader(parts, confirmed)
      continue
    }

    reader.check_questions(library)
    problems = reader.reasons
      .map((line, reason) => Problem { line, width: lines[line - 1].size, reason })
      .sorted_by(problem => problem.line)
    return Listing { library, questions: reader.questions, problems }
  }
}

// Reads each line's code and note, taking these names to be declared.
fn Reader.new(parts: [(Text, Str)], take declared: Set<Text>) -> Reader {
  var reader = Reader { scope: Scope { declared } }
  for index, (code, note) in parts {
    reader.read_line(code, note, index + 1) catch e { reader.reasons[index + 1] = e.reason }
  }

  reader
}

// The statements once the written types are known, and whether those gave any function a receiver.
fn Reader.with_receivers(self, scope: Scope) -> (Statements, Bool) {
  var statements = @statements, has_new_receivers = false
  for line, owner in @modules {
    is_receiver = match edit statements[line] {
      :function(function) => owner.settle(edit function, scope.written, [])
      :generic(generic) => owner.settle(edit generic.function, scope.written, generic.variables)
      :declaration(_) => false
    }

    if is_receiver { has_new_receivers = true }
  }

  (statements, has_new_receivers)
}

fn Reader.skip(edit self, refused: Map<Size, Text>) {
  if refused.is_empty() { return }
  @statements.retain((line, _) => not refused.has(line))
  for line, reason in refused { @reasons[line] = reason }
}

// Those of the names that were taken to be declared that a line still declares.
fn Reader.confirmed_names(self) -> Set<Text> {
  var names = Set<Text>()
  for _, statement in @statements {
    if statement is :declaration(it) { names.extend(declared_by(it)) }
  }

  names.retain_all(@scope.declared)
  names
}

// A function may come before the line that declares its Unit or its A, so those are looked for
// first.
fn declared_names(declarations: [Str]) -> Set<Text> {
  var names = Set<Text>()
  for text in declarations {
    declaration = read_declaration(text, "") catch Unreadable(_) { continue }
    names.extend(declared_by(declaration))
  }

  names
}

fn Reader.read_line(edit self, code: Str, note: Str, line: Size) {
  if code.is_empty() { return }

  if code.strip_prefix("type ") is some(rest) {
    var declaration = read_declaration(rest, note)
    declaration.variables = declaration_variables(declaration, @scope)
    @add(:declaration(declaration), line)
  } else if code.strip_prefix("try ") is some(rest) {
    @questions.push(read_question(rest, line))
  } else {
    @read_function(code, note, line)
  }
}

// Parts a line's code from its comment, and drops any ";" or ":" that ended the code.
fn cut_note(text: Str) -> (Text, Str) {
  (code, note) = find_note(text)
  plain = as_it_looks(code)
  bare = plain.trim()
  (bare.strip_suffix(";") else bare.strip_suffix(":") else bare, unicode.trim(note))
}

// Text that's copied from a web page or a file often has odd spaces, or characters that can't be
// seen. They mustn't make two types of one.
fn as_it_looks(text: Str) -> Text {
  if text.bytes.all(byte => byte is ' '..='~') { return text }

  var plain = ""
  for letter in text.chars {
    if unicode.is_default_ignorable(letter) { continue }
    plain.push_char(if letter.is_space() { ' ' } else { letter })
  }

  unicode.nfc(plain)
}

// A comment's sign has to be outside quotes, and to begin a word.
fn find_note(text: Str) -> (Str, Str) {
  var begins_word = true
  for (at, letter) in unicode.char_indices(mask_quotes(text)) {
    if unicode.is_default_ignorable(letter) { continue }
    if begins_word and letter == '#' { return (text[..at], text[at + 1..]) }
    if begins_word and text.bytes[at..].starts_with("//") { return (text[..at], text[at + 2..]) }
    begins_word = letter.is_space() or letter == ';'
  }

  (text, "")
}

fn read_declaration(text: Str, note: Str) -> Declaration {
  (child_text, parents_text) = text.cut_text(" extends ")
  Declaration { child: read_type(child_text), parents: read_types(parents_text else ""), note }
}

fn Reader.read_function(edit self, text: Str, note: Str, line: Size) {
  var parsed = read_signature(text)
  parsed.function.note = note
  owner = copy parsed.owner
  @add(parsed.into_statement(@scope), line)
  if owner is some(it) and not it.is_surely_type() { @modules[line] = it }
}

fn Reader.add(edit self, take statement: Statement, line: Size) {
  if statement.signature() is some(signature) {
    if @lines.get(signature) is some(first) {
      fail Unreadable { reason: "This repeats line {first}." }
    }

    @lines[signature] = line
  }

  @statements[line] = statement
}

fn read_question(text: Str, line: Size) -> Question {
  spelled = text.replace("→", "->")
  (have, some(goal)) = spelled.cut_text("->")
    else fail Unreadable { reason: "Write a question like try FileName -> Thumbnail." }
  Question { line, have: read_types(have), goal: read_type(goal) }
}

// A question may come before the lines that mention its types, so this waits until the end.
fn Reader.check_questions(edit self, library: Library) {
  for question in replace(edit @questions, []) {
    names = question.have + [question.goal]
    if names.first_where(name => not library.types.has(name)) is some(unknown) {
      @reasons[question.line] = "No other line mentions {unknown}."
    } else {
      @questions.push(question)
    }
  }
}
