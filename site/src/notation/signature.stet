// Reads one function's signature, such as "Image.resize(size: Size) -> Image".
import ../rules/function { Function, Parameter }
import ../rules/scope { is_nothing }
import ./function_line { FunctionLine }
import ./owner { owner_in }
import ./words {
  Unreadable, is_name, is_path, mask_quotes, read_parameter_type, read_type, read_type_without_none,
  split_list,
}

// Words that come along when a signature is pasted from real code. Only `async` means anything
// here.
const leading_words: List<Text> = [
  "async", "def", "export", "fn", "func", "function", "pub", "public",
]

const words_for_receiver: List<Text> = ["self", "&self", "&mut self", "this"]

pub fn read_signature(line: Str) -> FunctionLine {
  (head, some(rest)) = line.cut('(') else fail Unreadable {
    reason: "Write a function like open(FileName) -> File, or begin with “type”.",
  }

  close = closing_parenthesis(rest) else fail Unreadable { reason: "A “)” is missing." }

  (name, is_async) = cut_leading_words(head)
  var parsed = FunctionLine { ..read_name(name), is_async }
  for item in split_list(rest[..close]) { add_parameter(edit parsed, item) }

  parsed.function.returns = read_result(rest[close + 1..])
  parsed
}

fn closing_parenthesis(text: Str) -> Int? {
  var depth = 1
  for at, byte in mask_quotes(text).bytes {
    if byte == '(' { depth += 1 }
    if byte == ')' { depth -= 1 }
    if depth == 0 { return at }
  }

  none
}

// Returns the rest of what comes before the parameters, and whether one of the words was `async`.
fn cut_leading_words(head: Str) -> (Text, Bool) {
  var kept = head.words().list(), is_async = false
  while kept.size > 1 and leading_words.has(kept[0]) {
    if kept.remove(0) == "async" { is_async = true }
  }

  (kept.join(" "), is_async)
}

fn read_name(text: Str) -> FunctionLine {
  if text.is_empty() {
    fail Unreadable { reason: "The function's name is missing." }
  }

  if text.strip_prefix("new ") is some(made) {
    return FunctionLine { function: Function { name: read_type(made), kind: :constructor } }
  }

  (path, listed) = cut_listed(text)
  if path.strip_prefix("static ") is some(name) and is_path(name) {
    return FunctionLine { function: Function { name, listed } }
  }

  FunctionLine { function: Function { name: path, listed }, owner: owner_in(path) }
}

// Cuts "first<T>" in two.
fn cut_listed(name: Str) -> (Str, Str) {
  if not name.ends_with(">") and not name.ends_with("]") { return (name, "") }
  var depth = 0
  for at, byte in reverse name.bytes {
    if byte is '>' | ']' { depth += 1 }
    if byte is '<' | '[' { depth -= 1 }
    if depth > 0 { continue }
    if at > 0 and (name[at] == '<') == name.ends_with(">") {
      return (name[..at].trim(), name[at..])
    }

    break
  }

  (name, "")
}

fn add_parameter(edit parsed: FunctionLine, text: Str) {
  if words_for_receiver.has(text) {
    if edit parsed.owner is some(owner) { return owner.list_self() }
    fail Unreadable {
      reason: "Say whose method this is, as in Image.{parsed.function.called()}(…).",
    }
  }

  (declaration, default) = text.cut('=')
  (label, type_text) = cut_label(declaration)
  name = label.strip_suffix("?") else label
  if not label.is_empty() and not is_name(name) {
    fail Unreadable { reason: "“{label}” isn't a parameter's name." }
  }

  if words_for_receiver.has(name) and edit parsed.owner is some(owner) {
    owner.list_self()
    given = read_type_without_none(type_text)
    if given == owner.name or read_type(type_text) == owner.name { return }
    fail Unreadable { reason: "The receiver can't be both {owner.name} and {given}." }
  }

  parameter = Parameter { name, type_name: read_parameter_type(type_text) }
  if default is not none or label.ends_with("?") {
    parsed.function.options.push(parameter)
  } else if parsed.function.options.is_empty() {
    parsed.function.needs.push(parameter)
  } else {
    // A call leaves the optional ones out, which would move this one to the wrong position.
    fail Unreadable { reason: "Put the optional parameters last." }
  }
}

// Cuts "size: Size" in two. A bare type has no label, even if it's written fs::File.
fn cut_label(text: Str) -> (Str, Str) {
  (label, some(rest)) = text.cut(':') else return ("", text)
  if rest.starts_with(":") { ("", text) } else { (label.trim(), rest) }
}

// Reads what comes after the parameters. Returns none if the function returns nothing.
fn read_result(tail: Str) -> Text? {
  text = tail.trim()
  if text.is_empty() { return none }
  made = (text.strip_prefix("->") else text.strip_prefix("→") else text.strip_prefix(":"))
    else fail Unreadable { reason: "Put “->” before the result, “{text}”." }
  if is_nothing(made.trim()) { none } else { read_type(made) }
}
