// The smallest pieces of the notation: names, types, and lists of them.
import ../rules/pattern { contents }

// Why a line can't be read, in words for whoever wrote it.
pub data Unreadable { reason: Text }

// Every byte outside ASCII counts as a letter, so that names can be in any alphabet.
fn is_word_byte(byte: u8) -> Bool {
  byte is 'a'..='z' | 'A'..='Z' | '0'..='9' | '_' | '$' or byte >= 128
}

pub fn is_name(text: Str) -> Bool {
  not text.is_empty() and not text[0].is_digit() and text.bytes.all(is_word_byte)
}

// A name that may be inside modules, such as "os.path.join" or "fs::File".
pub fn is_path(text: Str) -> Bool { text.replace("::", ".").split('.').all(is_name) }

// The same text with a "_" for each byte that's in quotes, so that a search for a sign passes over
// them. From a quote that's never closed, it's left as it is, for `split_list` to report.
pub fn mask_quotes(text: Str) -> Text {
  var masked = "", rest = text
  while rest.bytes.find_where(byte => byte is '"' | '\'') is some(open) {
    (inside, some(after)) = rest[open + 1..].cut(rest[open]) else break

    // The apostrophe in a comment's "doesn't" closes nothing.
    if rest[open] == '\'' and after.bytes.first() is some('a'..='z' | 'A'..='Z') { break }
    masked.add(rest[..open] + "_".repeat(inside.size + 2))
    rest = after
  }

  masked + rest
}

// Splits at the commas that are outside brackets and quotes. A comma may follow the last item.
pub fn split_list(text: Str) -> List<Text> {
  var items = List<Text>(), start = 0, depth = 0
  var open_quote: u8? = none
  for at, byte in text.bytes {
    if open_quote is some(quote) {
      if byte == quote { open_quote = none }
      continue
    }

    match byte {
      '"' | '\'' => open_quote = byte
      '(' | '[' | '<' | '{' => depth += 1
      ')' | ']' | '>' | '}' => depth -= 1
      ',' if depth == 0 => {
        items.push(text[start..at].trim())
        start = at + 1
      }
      else => {}
    }
  }

  // Otherwise a stray bracket in a default value would swallow the parameters after it.
  if depth != 0 or open_quote is not none {
    fail Unreadable { reason: "The brackets or quotes in “{text.trim()}” don't pair up." }
  }

  if not text[start..].is_blank() { items.push(text[start..].trim()) }
  items
}

// Returns a type's name with its spacing made regular, so that Map<K,V> and Map< K, V > are one
// type.
pub fn read_type(text: Str) -> Text {
  if text.is_blank() { fail Unreadable { reason: "A type is missing." } }
  spell_type(text.trim(), levels_left: 16) else fail Unreadable {
    reason: "“{text.trim()}” isn't a type. Write one like Image or List<Image>.",
  }
}

pub fn read_types(text: Str) -> List<Text> { split_list(text).map(item => read_type(item)) }

// Whoever has an Image can pass it for Python's Optional[Image], though not for Java's
// Optional<Image>.
pub fn read_parameter_type(text: Str) -> Text {
  whole = read_type(text)
  if whole.starts_with("Optional[") and not whole.ends_with("[]") and contents(whole) is [item] {
    return item
  }

  read_type_without_none(text)
}

// Reads `Image?` or `Image | None` as Image, since that's all that a call needs.
pub fn read_type_without_none(text: Str) -> Text {
  whole = read_type(text)
  if optional_item(text.trim()) is some(item) { read_type(item) } else { whole }
}

// The Image of `Image?` or `Image | None`.
fn optional_item(text: Str) -> Str? {
  (before, after) = text.cut_last('|')
  is_union = after?.trim() is some("None" | "null" | "undefined")
  (if is_union { before } else { try text.strip_suffix("?") }).trim()
}

// Only a whole type may be a union, so that `A | None[]` and `A | None | None` are refused.
fn spell_type(text: Str, levels_left: Int) -> Text? fails Unreadable {
  item = optional_item(text) else return spell_member(text, levels_left)
  if levels_left == 0 { return none }
  "Optional<{try spell_member(item, levels_left - 1)}>"
}

fn spell_member(text: Str, levels_left: Int) -> Text? fails Unreadable {
  // These mean another type on each line, so taking one for a name would mix those types up.
  first_word = text[..text.bytes.find_where(byte => not is_word_byte(byte)) else text.size]
  if first_word is "Self" | "self" | "this" {
    fail Unreadable { reason: "Write the type's own name in place of “{first_word}”." }
  }

  if is_path(text) { return text }
  if levels_left == 0 { return none }
  if text.strip_suffix("[]") is some(item) {
    return "{try spell_member(item.trim(), levels_left - 1)}[]"
  }

  if text.strip_suffix("?") is some(item) {
    return "Optional<{try spell_member(item.trim(), levels_left - 1)}>"
  }

  (open, close) = if text.ends_with(">") { ("<", ">") } else { ("[", "]") }
  (head, some(inside)) = (try text.strip_suffix(close)).cut_text(open) else return none
  if not is_path(head.trim()) or inside.is_blank() { return none }

  var parts = List<Text>()
  for part in split_list(inside) { parts.push(try spell_type(part, levels_left - 1)) }

  "{head.trim()}{open}{parts.join(", ")}{close}"
}
