// Writes a tray as code, with a variable for each thing.
import ./library { Library }
import ./tray { Call, Tray }

// The words that Python 3 or JavaScript in strict mode always reserves. Strict mode won't let
// `arguments` or `eval` be assigned either.
const reserved_words: List<Text> = [
  "False", "None", "True", "and", "arguments", "as", "assert", "async", "await", "break", "case",
  "catch", "class", "const", "continue", "debugger", "def", "default", "del", "delete", "do",
  "elif", "else", "enum", "eval", "except", "export", "extends", "false", "finally", "for", "from",
  "function", "global", "if", "implements", "import", "in", "instanceof", "interface", "is",
  "lambda", "let", "new", "nonlocal", "not", "null", "or", "package", "pass", "private",
  "protected", "public", "raise", "return", "static", "super", "switch", "this", "throw", "true",
  "try", "typeof", "var", "void", "while", "with", "yield",
]

// A name for each thing. It depends only on the things before it, so a suggestion's names are the
// ones that the tray will use.
pub fn variable_names(tray: Tray) -> List<Text> {
  claim result.size == tray.things.size
  claim every later in 0..result.size {
    every earlier in 0..later { result[earlier] != result[later] }
  }

  claim every name in result { not hides(tray.library, name) }
  claim every name in result { not reserved_words.has(name) }

  // This fixes each name, which keeps_names relies on.
  claim every at, name in result {
    is_first_free(tray.library, result[..at], stem_of(tray.things[at].type_name), name)
  }

  called = tray.library.functions
    .filter(function => not function.is_method)
    .map(function => first_word(function.name))
  var taken = Set.of(reserved_words + called)
  var names = List<Text>()
  for done, thing in tray.things {
    invariant every it: Text { taken.has(it) == is_taken(tray.library, names, it) }
    invariant names.size == done and every at, it in names {
      is_first_free(tray.library, names[..at], stem_of(tray.things[at].type_name), it)
    }

    stem = stem_of(thing.type_name)
    var name = stem, number = 1
    while taken.has(name) {
      invariant number >= 1 and name == numbered(stem, number)
      invariant every lower in 1..number { taken.has(numbered(stem, lower)) }

      number += 1
      name = numbered(stem, number)
    }

    taken.add(name)
    names.push(name)
  }

  names
}

fn stem_of(type_name: Str) -> Text { snake_case(type_name.replace("[]", "List")) }

fn numbered(stem: Str, number: Int) -> Text {
  if number == 1 { stem } else { "{stem}_{number}" }
}

// A variable mustn't hide a function, or the module that one is in.
spec fn hides(library: Library, name: Str) -> Bool {
  any function in library.functions { not function.is_method and first_word(function.name) == name }
}

spec fn is_taken(library: Library, earlier: [Text], name: Str) -> Bool {
  earlier.has(name) or reserved_words.has(name) or hides(library, name)
}

// Whether `name` is the first of stem, stem_2, stem_3 and so on that isn't taken.
spec fn is_first_free(library: Library, earlier: [Text], stem: Str, name: Str) -> Bool {
  not is_taken(library, earlier, name) and any number: Int {
    number >= 1
      and name == numbered(stem, number)
      and every lower in 1..number { is_taken(library, earlier, numbered(stem, lower)) }
  }
}

// The name that a call begins by looking up, such as "json" in json.parse or new json.Parser.
fn first_word(function_name: Str) -> Text {
  path = function_name.strip_prefix("new ") else function_name
  path.cut('.').0.cut(':').0.cut('<').0.cut('[').0
}

fn snake_case(type_name: Str) -> Text {
  var spaced = ""
  var previous: Char = ' '
  for letter in type_name.chars {
    if letter is 'A'..='Z' and previous is 'a'..='z' | '0'..='9' { spaced.push(' ') }
    spaced.push_char(if letter is '<' | '>' | '[' | ']' | ',' | '.' | ':' { ' ' } else { letter })
    previous = letter
  }

  spaced.lower_ascii().words().list().join("_")
}

// A call as it would be written, such as "image.resize(size)".
pub fn expression(tray: Tray, names: [Text], call: Call) -> Text {
  function = tray.library.functions[call.function]
  arguments = call.arguments.map(at => names[at])
  if function.is_method {
    return "{arguments[0]}.{function.name}({arguments[1..].join(", ")})"
  }

  "{function.name}({arguments.join(", ")})"
}

pub fn script(tray: Tray) -> Text {
  names = variable_names(tray)
  var lines = List<Text>()
  for at, thing in tray.things {
    lines.push(match thing.call {
      some(call) => "{names[at]} = {expression(tray, names, call)}"
      none => "# Given {names[at]}: {thing.type_name}"
    })
  }

  lines.join("\n")
}

// The tray and the suggestion are named apart, and a name has to mean the same thing in both.
pub proof fn keeps_names(start: Tray, longer: Tray) {
  require longer.continues(start)
  claim variable_names(start).is_prefix_of(variable_names(longer))

  names = variable_names(start)
  more = variable_names(longer)
  prove every end in 0..=names.size { names[..end] == more[..end] }
}
