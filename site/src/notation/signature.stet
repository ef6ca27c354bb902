// Reads one function's signature, such as "Image.resize(size: Size) -> Image".
import unicode
import ../rules/function { Function, Parameter }
import ../rules/scope { Scope, is_nothing }
import ./words {
  Unreadable, is_name, is_path, mask_quotes, read_parameter_type, read_type, read_type_without_none,
  split_list,
}

// Words that come along when a signature is pasted from real code. Only `async` means anything
// here.
const leading_words: List<Text> = [
  "async", "def", "export", "fn", "func", "function", "pub", "public",
]

const words_for_receiver: List<Text> = ["self", "&self", "&mut self", "this"]

pub fn read_signature(line: Str, scope: Scope = Scope {}) -> Function {
  (head, some(rest)) = line.cut('(') else fail Unreadable {
    reason: "Write a function like open(FileName) -> File, or begin with “type”.",
  }

  close = closing_parenthesis(rest) else fail Unreadable { reason: "A “)” is missing." }

  (name, is_async) = cut_leading_words(head)
  var function = read_name(name)
  for item in split_list(rest[..close]) { add_parameter(edit function, item) }
  if read_result(rest[close + 1..]) is some(made) and not scope.is_undeclared_unit(made) {
    function.returns = made
  }

  if is_async { function.as_async() } else { function }
}

fn closing_parenthesis(text: Str) -> Int? {
  var depth = 1
  for at, byte in mask_quotes(text).bytes {
    if byte == '(' { depth += 1 }
    if byte == ')' { depth -= 1 }
    if depth == 0 { return at }
  }

  none
}

// Returns the rest of what comes before the parameters, and whether one of the words was `async`.
fn cut_leading_words(head: Str) -> (Text, Bool) {
  var kept = head.words().list(), is_async = false
  while kept.size > 1 and leading_words.has(kept[0]) {
    if kept.remove(0) == "async" { is_async = true }
  }

  (kept.join(" "), is_async)
}

fn read_name(name: Str) -> Function {
  if name.is_empty() {
    fail Unreadable { reason: "The function's name is missing." }
  }

  if name.strip_prefix("new ") is some(text) {
    made = read_type(text)
    return Function { name: made, kind: :constructor, returns: made }
  }

  (bare, listed) = cut_listed(name)
  Function { ..function_named(bare), listed }
}

// Cuts "first<T>" in two.
fn cut_listed(name: Str) -> (Str, Str) {
  if not name.ends_with(">") and not name.ends_with("]") { return (name, "") }
  var depth = 0
  for at, byte in reverse name.bytes {
    if byte is '>' | ']' { depth += 1 }
    if byte is '<' | '[' { depth -= 1 }
    if depth > 0 { continue }
    if at > 0 and (name[at] == '<') == name.ends_with(">") {
      return (name[..at].trim(), name[at..])
    }

    break
  }

  (name, "")
}

fn function_named(name: Str) -> Function {
  if name.strip_prefix("static ") is some(path) and is_path(path) { return Function { name: path } }
  before_dot = owner_in(name)
  if before_dot is some(owner) and not looks_like_module(owner) {
    needs: List<Parameter> = [Parameter { type_name: read_type(owner) }]
    return Function { name: name[owner.size + 1..], kind: :method, needs }
  }

  if not is_path(name) {
    fail Unreadable { reason: "“{name}” isn't a function's name." }
  }

  Function { name, module: before_dot.map(it => Text(it)) }
}

// The os.path of os.path.join.
fn owner_in(path: Str) -> Str? {
  (owner, some(name)) = path.cut_last('.') else return none
  if is_name(name) { owner } else { none }
}

// A small first letter suggests a module, as in os.open, and not a type, as in fs::File.read. An
// alphabet with no capitals can't show that, so there a module's function has to say "static".
fn looks_like_module(owner: Str) -> Bool {
  if owner.ends_with(">") or owner.ends_with("]") or owner.ends_with("?") { return false }
  (_, last_part) = unicode.split_suffix_where(owner, letter => letter is not '.' | ':')
  for letter in last_part.chars {
    if letter is not '_' | '$' { return unicode.is_lower(letter) }
  }

  true
}

fn add_parameter(edit function: Function, text: Str) {
  if words_for_receiver.has(text) {
    expect_receiver(edit function)
    if function.is_method() { return }
    fail Unreadable { reason: "Say whose method this is, as in Image.{function.called()}(…)." }
  }

  (declaration, default) = text.cut('=')
  (label, type_text) = cut_label(declaration)
  name = label.strip_suffix("?") else label
  if not label.is_empty() and not is_name(name) {
    fail Unreadable { reason: "“{label}” isn't a parameter's name." }
  }

  if words_for_receiver.has(name) { expect_receiver(edit function) }
  if function.is_method() and words_for_receiver.has(name) {
    owner = function.needs[0].type_name
    given = read_type_without_none(type_text)
    if given == owner or read_type(type_text) == owner { return }
    fail Unreadable { reason: "The receiver can't be both {owner} and {given}." }
  }

  parameter = Parameter { name, type_name: read_parameter_type(type_text) }
  if default is not none or label.ends_with("?") {
    function.options.push(parameter)
  } else if function.options.is_empty() {
    function.needs.push(parameter)
  } else {
    // A call leaves the optional ones out, which would move this one to the wrong position.
    fail Unreadable { reason: "Put the optional parameters last." }
  }
}

// A line that lists its receiver has a type before its dot, however that's spelled.
fn expect_receiver(edit function: Function) {
  module = function.module else return
  _ = read_type(module)  // Self is no type here either.
  function.make_method()
}

// Cuts "size: Size" in two. A bare type has no label, even if it's written fs::File.
fn cut_label(text: Str) -> (Str, Str) {
  (label, some(rest)) = text.cut(':') else return ("", text)
  if rest.starts_with(":") { ("", text) } else { (label.trim(), rest) }
}

// Reads what comes after the parameters. Returns none if the function returns nothing.
fn read_result(tail: Str) -> Text? {
  text = tail.trim()
  if text.is_empty() { return none }
  made = (text.strip_prefix("->") else text.strip_prefix("→") else text.strip_prefix(":"))
    else fail Unreadable { reason: "Put “->” before the result, “{text}”." }
  if is_nothing(made.trim()) { none } else { read_type(made) }
}
