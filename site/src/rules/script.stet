// Writes a tray as code, with a variable for each thing.
import ./tray { Call, Tray }

// A name for each thing. It depends only on the things before it, so a suggestion's names are the
// ones that the tray will use.
pub fn variable_names(tray: Tray) -> List<Text> {
  // A variable mustn't hide a function, or the module that one is in.
  var taken = Set.of(
    tray.library.functions
      .filter(function => not function.is_method)
      .map(function => first_word(function.name))
  )
  var names = List<Text>()
  for thing in tray.things {
    stem = snake_case(thing.type_name.replace("[]", "List"))
    var name = stem, number = 1
    while taken.has(name) {
      number += 1
      name = "{stem}_{number}"
    }

    taken.add(name)
    names.push(name)
  }

  names
}

// The name that a call begins by looking up, such as "json" in json.parse or new json.Parser.
fn first_word(function_name: Str) -> Text {
  path = function_name.strip_prefix("new ") else function_name
  path.cut('.').0.cut(':').0.cut('<').0.cut('[').0
}

fn snake_case(type_name: Str) -> Text {
  var spaced = ""
  var previous: Char = ' '
  for letter in type_name.chars {
    if letter is 'A'..='Z' and previous is 'a'..='z' | '0'..='9' { spaced.push(' ') }
    spaced.push_char(if letter is '<' | '>' | '[' | ']' | ',' | '.' | ':' { ' ' } else { letter })
    previous = letter
  }

  spaced.lower_ascii().words().list().join("_")
}

// A call as it would be written, such as "image.resize(size)".
pub fn expression(tray: Tray, names: [Text], call: Call) -> Text {
  function = tray.library.functions[call.function]
  arguments = call.arguments.map(at => names[at])
  if function.is_method {
    return "{arguments[0]}.{function.name}({arguments[1..].join(", ")})"
  }

  "{function.name}({arguments.join(", ")})"
}

pub fn script(tray: Tray) -> Text {
  names = variable_names(tray)
  var lines = List<Text>()
  for at, thing in tray.things {
    lines.push(match thing.call {
      some(call) => "{names[at]} = {expression(tray, names, call)}"
      none => "# Given {names[at]}: {thing.type_name}"
    })
  }

  lines.join("\n")
}
