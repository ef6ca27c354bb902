import ../notation/listing { read_listing }
import ./lookup { ids_where }
import ./tray { Tray }

pub fn tray_of(source: Str, have: [Text]) -> Tray {
  Tray(Frozen.of(read_listing(source).library), have)
}

// Each call with its arguments' positions, such as "open(0)".
pub fn calls(tray: Tray) -> List<Text> {
  tray.things.filter_map(thing => thing.call).map(call => {
    function = tray.library.functions[call.function]
    "{function.called()}({call.arguments.map(at => "{at}").join(", ")})"
  })
}

// Generated libraries have only eight types, so that their functions often meet.
pub type Letter = a | b | c | d | e | f | g | h

pub type Line =
  | link(Letter, Letter)
  | one(Letter, Letter)
  | two(Letter, Letter, Letter)
  | free(Letter)

pub fn source_of(lines: [Line]) -> Text {
  written = lines.map(line => match line {
    :link(child, parent) => "type {child.name} extends {parent.name}"
    :one(need, made) => "one({need.name}) -> {made.name}"
    :two(first, second, made) => "two({first.name}, {second.name}) -> {made.name}"
    :free(made) => "free() -> {made.name}"
  })

  written.join("\n")
}

pub fn generated_tray(lines: [Line], have: [Letter]) -> Tray {
  tray_of(source_of(lines), have.map(letter => Text(letter.name)))
}

// Which calls to follow. A dozen make every kind of tray, and keep a slow model quick.
pub type Picks = List<u8> where it.size <= 12

// A tray as the page could have it: known types, each given once, and then some followed calls.
pub fn filled_tray(lines: [Line], have: [Letter], picks: [u8]) -> Tray {
  library = generated_tray(lines, []).library
  var given = List<Text>()
  for letter in have {
    if library.types.has(letter.name) and not given.has(letter.name) { given.push(letter.name) }
  }

  followed(Tray(library, given), picks)
}

// Each pick follows one of the functions that are possible by then.
pub fn followed(take tray: Tray, picks: [u8]) -> Tray {
  for pick in picks {
    possible = ids_where(tray.library, function => tray.lacks(function).is_empty())
    if not possible.is_empty() { _ = tray.follow(possible[Int(pick) % possible.size]) }
  }

  tray
}
