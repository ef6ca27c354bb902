// Takes a type's name apart, and fills in or matches one that has variables. Every name here is
// spelled as the notation spells it.

const signs = ascii_set("<>[], ")

// Whether the type has others inside it, as List<Image> and Image[] do.
pub fn is_wrapper(name: Str) -> Bool { name.ends_with(">") or name.ends_with("]") }

// The Map, Key and Row of Map<Key, Row[]>.
pub fn words_in(name: Str) -> List<Str> { name.split_in(signs).filter(word => not word.is_empty()) }

// The types that are directly inside this one.
pub fn contents(name: Str) -> List<Text> {
  if name.strip_suffix("[]") is some(item) { return [item] }
  (_, some(inside)) = name.cut_in(signs) else return []
  var found = List<Text>(), rest = inside
  loop {
    item = first_type(rest)
    found.push(item)
    rest = rest[item.size..].strip_prefix(", ") else return found
  }
}

// The type itself, and then every type that's inside it, however deep.
pub fn parts_of(name: Str) -> List<Text> {
  var parts: List<Text> = [name]
  for item in contents(name) { parts.append(parts_of(item)) }

  parts
}

// Whether the type is one of these variables, or has one inside it.
pub fn has_any(name: Str, variables: [Text]) -> Bool {
  not variables.is_empty() and words_in(name).any(word => variables.has(word))
}

// Whether each of these variables is inside this type's brackets.
pub fn holds_all(name: Str, variables: [Text]) -> Bool {
  inside = parts_of(name)[1..]
  variables.all(variable => inside.has(variable))
}

// All that comes before a comma or a closing bracket of the type that this text is inside.
fn first_type(text: Str) -> Str {
  var depth = 0
  for at, byte in text.bytes {
    match byte {
      '>' | ']' | ',' if depth == 0 => return text[..at]
      '>' | ']' => depth -= 1
      '<' | '[' => depth += 1
      else => {}
    }
  }

  text
}

// A place for the variable with this number, and the text from there to the next one.
data Hole { variable: Size, after: Text = "" }

// A type's name with a hole for each of the variables in it. Its line has `count` variables.
pub type Pattern { start: Text, holes: List<Hole>, pub readonly count: Size }

pub fn Pattern.new(name: Str, variables: [Text]) -> Pattern {
  claim result.count == variables.size

  var start = "", holes = List<Hole>(), rest = name
  while not rest.is_empty() {
    size = max(rest.cut_in(signs).0.size, 1)
    piece = rest[..size]
    rest = rest[size..]
    if variables.find(piece) is some(variable) {
      holes.push(Hole { variable })
    } else if holes.is_empty() {
      start.add(piece)
    } else {
      holes[holes.size - 1].after.add(piece)
    }
  }

  Pattern { start, holes, count: variables.size }
}

// The name with each variable's type in its place.
pub fn Pattern.filled(self, types: [Text]) -> Text {
  @start + @holes.map(hole => types[hole.variable] + hole.after).join("")
}

// The type that each variable has to stand for, for this to be `name`. It's only for a pattern that
// has all of its line's variables.
pub fn Pattern.types_for(self, name: Str) -> List<Text>? {
  claim if result is some(types) { types.size == @count and @filled(types) == name }

  var types: List<Text> = List.filled(@count, ""), rest = try name.strip_prefix(@start)
  for hole in @holes {
    // In T[], the last brackets are the pattern's own.
    item = try first_type(rest).strip_suffix(first_type(hole.after))
    types[hole.variable] = item
    rest = try rest[item.size..].strip_prefix(hole.after)
  }

  // A variable that comes twice may have met two different types.
  if @filled(types) == name { types } else { none }
}
