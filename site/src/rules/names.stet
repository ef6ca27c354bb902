// The names that someone has given to their starting things.
import json { Json }
import unicode

const max_name_size = 40

fn is_name_byte(byte: u8) -> Bool { byte is 'a'..='z' | 'A'..='Z' | '0'..='9' | '_' }

pub type Name = Text
  where 1 <= it.size <= max_name_size and it.bytes.all(is_name_byte) and not it.bytes[0].is_digit()

// Why a name isn't accepted. `given_to` has the type of the thing that has it already.
pub type Refusal = odd_character | leading_digit | too_long | given_to(Text)

pub fn Refusal.reason(self) -> Text {
  match self {
    :odd_character => "A name can only have the letters A to Z and a to z, digits and underscores."
    :leading_digit => "A name can't begin with a digit."
    :too_long => "A name can't be longer than {max_name_size} characters."
    :given_to(type_name) => "You've already given that name to your {type_name}."
  }
}

// A starting tray has at most one thing of each type, so a name is kept under its thing's type.
pub type Names { pub readonly by_type: Map<Text, Name> }
  // allow(slow-guard): each name was typed by hand, so there are few.
  claim every first, name in @by_type {
    every second, other in @by_type { first == second or name != other }
  }

pub Names is Json

pub fn Names.new() -> Names {
  claim result.by_type.is_empty()

  Names { by_type: Map() }
}

// The type of the thing that has been given this name.
pub fn Names.holder(self, name: Str) -> Text? {
  claim if result is some(type_name) {
    @by_type.get(type_name) == name
  } else {
    every _, other in @by_type { other != name }
  }

  for type_name, other in @by_type {
    if other == name { return type_name }
  }

  none
}

// Names a thing as it was typed, but for the spaces around it. A blank takes its name away.
pub fn Names.give(edit self, type_name: Str, typed: Str) {
  spec wanted = unicode.trim(typed)
  claim succeeds
    == (wanted.is_empty()
      or (wanted.size <= 40
        and wanted.bytes[0] is not '0'..='9'
        and (every byte in wanted.bytes { byte is 'A'..='Z' | 'a'..='z' | '0'..='9' | '_' })
        and every holder, name in old @by_type { name != wanted or holder == type_name }))
  claim if fails { identical(self, old self) }
  claim if succeeds and wanted.is_empty() { not @by_type.has(type_name) }
  claim if succeeds and not wanted.is_empty() { @by_type.get(type_name) == wanted }
  claim every other: Text {
    other == type_name or @by_type.get(other) == (old @by_type).get(other)
  }

  name = unicode.trim(typed)
  if name.is_empty() {
    _ = @by_type.swap_remove(type_name)
    return
  }

  if not name.bytes.all(is_name_byte) { fail Refusal.odd_character }
  if name[0].is_digit() { fail Refusal.leading_digit }
  if name.size > max_name_size { fail Refusal.too_long }
  if @holder(name) is some(holder) and holder != type_name { fail Refusal.given_to(holder) }
  @by_type[type_name] = name
}

// The names of just the things of these types.
pub fn Names.only(self, have: [Text]) -> Names {
  claim every type_name: Text {
    result.by_type.get(type_name)
      == if have.has(type_name) { @by_type.get(type_name) } else { none }
  }

  Names { by_type: @by_type.filter((type_name, _) => have.has(type_name)) }
}
