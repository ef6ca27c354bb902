// Writes a tray as code, with a variable for each thing.
import ./function { Function }
import ./library { Library }
import ./names { Names }
import ./tray { Call, Thing, Tray }

// The words that Python 3 or JavaScript in strict mode always reserves. Strict mode won't let
// `arguments` or `eval` be assigned either.
const reserved_words: List<Text> = [
  "False", "None", "True", "and", "arguments", "as", "assert", "async", "await", "break", "case",
  "catch", "class", "const", "continue", "debugger", "def", "default", "del", "delete", "do",
  "elif", "else", "enum", "eval", "except", "export", "extends", "false", "finally", "for", "from",
  "function", "global", "if", "implements", "import", "in", "instanceof", "interface", "is",
  "lambda", "let", "new", "nonlocal", "not", "null", "or", "package", "pass", "private",
  "protected", "public", "raise", "return", "static", "super", "switch", "this", "throw", "true",
  "try", "typeof", "var", "void", "while", "with", "yield",
]

// A name for each thing. It depends only on the things before it and on the `chosen` names, so a
// suggestion's names are the ones that the tray will use.
pub fn variable_names(tray: Tray, chosen: Names) -> List<Text> {
  claim result.size == tray.things.size
  claim every later in 0..result.size {
    every earlier in 0..later { result[earlier] != result[later] }
  }

  claim every name in result { not hides(tray.library, name) }
  claim every name in result { not reserved_words.has(name) }

  // This fixes each name, which keeps_names relies on.
  claim every at, name in result {
    is_first_free(tray.library, chosen, result[..at], tray.things[at], name)
  }

  called = tray.library.functions.filter_map(hiding_name)
  var taken = Set.of(reserved_words + called)
  var names = List<Text>()
  for done, thing in tray.things {
    invariant every it: Text { taken.has(it) == is_taken(tray.library, names, it) }
    invariant names.size == done and every at, it in names {
      is_first_free(tray.library, chosen, names[..at], tray.things[at], it)
    }

    stem = stem_of(chosen, thing)
    var name = stem, number = 1
    while taken.has(name) or is_anothers(chosen, thing, name) {
      invariant number >= 1 and name == numbered(stem, number)
      invariant every lower in 1..number {
        taken.has(numbered(stem, lower)) or is_anothers(chosen, thing, numbered(stem, lower))
      }

      number += 1
      name = numbered(stem, number)
    }

    taken.add(name)
    names.push(name)
  }

  names
}

// The page names the result of a call, even if it has the type of a thing that was named.
pub fn chosen_for(chosen: Names, thing: Thing) -> Text? {
  if thing.call is none { chosen.by_type.get(thing.type_name) } else { none }
}

fn stem_of(chosen: Names, thing: Thing) -> Text {
  chosen_for(chosen, thing) else snake_case(thing.type_name.replace("[]", "List"))
}

// A chosen name is kept for its own thing, wherever in the tray that is.
fn is_anothers(chosen: Names, thing: Thing, name: Str) -> Bool {
  chosen.holder(name) is not none and chosen_for(chosen, thing) != name
}

// Why no variable can have some name.
pub table Clash | words: Str {
  reserved      | "is a reserved word"
  hiding        | "would hide a function of this library"
}

pub fn clash_of(library: Library, name: Str) -> Clash? {
  claim (result == :reserved) == reserved_words.has(name)
  claim (result == :hiding) == (hides(library, name) and not reserved_words.has(name))

  if reserved_words.has(Text(name)) { return :reserved }
  if library.functions.any(function => hiding_name(function) == name) { :hiding } else { none }
}

// The name that a variable would hide this function by. A method is found through its receiver, so
// it has none.
fn hiding_name(function: Function) -> Text? {
  if function.is_method() { none } else { first_word(function.name) }
}

fn numbered(stem: Str, number: Int) -> Text {
  if number == 1 { stem } else { "{stem}_{number}" }
}

// A variable mustn't hide a function, or the module that one is in.
spec fn hides(library: Library, name: Str) -> Bool {
  any function in library.functions {
    not function.is_method() and first_word(function.name) == name
  }
}

spec fn is_taken(library: Library, earlier: [Text], name: Str) -> Bool {
  earlier.has(name) or reserved_words.has(name) or hides(library, name)
}

spec fn is_free(library: Library, chosen: Names, earlier: [Text], thing: Thing, name: Str) -> Bool {
  not is_taken(library, earlier, name) and not is_anothers(chosen, thing, name)
}

// Whether `name` is the first of stem, stem_2, stem_3 and so on that's free for this thing.
spec fn is_first_free(
  library: Library,
  chosen: Names,
  earlier: [Text],
  thing: Thing,
  name: Str,
) -> Bool {
  stem = stem_of(chosen, thing)
  is_free(library, chosen, earlier, thing, name) and any number: Int {
    number >= 1 and name == numbered(stem, number) and every lower in 1..number {
      not is_free(library, chosen, earlier, thing, numbered(stem, lower))
    }
  }
}

// The name that a call begins by looking up, such as "json" in json.parse or new json.Parser.
fn first_word(path: Str) -> Text { path.cut('.').0.cut(':').0.cut('<').0.cut('[').0 }

fn snake_case(type_name: Str) -> Text {
  var spaced = ""
  var previous: Char = ' '
  for letter in type_name.chars {
    if letter is 'A'..='Z' and previous is 'a'..='z' | '0'..='9' { spaced.push(' ') }
    spaced.push_char(if letter is '<' | '>' | '[' | ']' | ',' | '.' | ':' { ' ' } else { letter })
    previous = letter
  }

  spaced.lower_ascii().words().list().join("_")
}

// A call as it would be written, such as "image.resize(size)".
pub fn expression(tray: Tray, names: [Text], call: Call) -> Text {
  function = tray.library.functions[call.function]
  arguments = call.arguments.map(at => names[at])
  if function.is_method() {
    return "{arguments[0]}.{function.name}({arguments[1..].join(", ")})"
  }

  "{function.called()}({arguments.join(", ")})"
}

pub fn script(tray: Tray, chosen: Names) -> Text {
  names = variable_names(tray, chosen)
  var lines = List<Text>()
  for at, thing in tray.things {
    lines.push(match thing.call {
      some(call) => "{names[at]} = {expression(tray, names, call)}"
      none => "# Given {names[at]}: {thing.type_name}"
    })
  }

  lines.join("\n")
}

// The tray and the suggestion are named apart, and a name has to mean the same thing in both.
pub proof fn keeps_names(start: Tray, longer: Tray, chosen: Names) {
  require longer.continues(start)
  claim variable_names(start, chosen).is_prefix_of(variable_names(longer, chosen))

  names = variable_names(start, chosen)
  more = variable_names(longer, chosen)
  prove every end in 0..=names.size { names[..end] == more[..end] }
}

// A starting thing has the name that it was given, unless there's a clash to explain why not.
pub proof fn uses_name_or_says_why(tray: Tray, chosen: Names, at: Int, name: Text) {
  require tray.is_given(at) and chosen.by_type.get(tray.things[at].type_name) == name
  require every earlier in 0..at { tray.things[earlier].type_name != tray.things[at].type_name }
  claim (variable_names(tray, chosen)[at] == name) == (clash_of(tray.library, name) is none)
}

// A name that was given to one thing never turns up on another, or on the result of a call.
pub proof fn never_misnames(tray: Tray, chosen: Names, at: Int, type_name: Text) {
  require 0 <= at < tray.things.size
  claim if chosen.by_type.get(type_name) == variable_names(tray, chosen)[at] {
    tray.things[at] == Thing { type_name }
  }
}
