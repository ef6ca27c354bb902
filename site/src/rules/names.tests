import json

// What a FileName that was `path` is called after this is typed, beside a Size that's `box`.
fn outcome(typed: Str) -> Text {
  var names = Names()
  names.give("FileName", "path")
  names.give("Size", "box")
  names.give("FileName", typed) catch e {
    expect names.by_type.values() == ["path", "box"]
    return e.reason()
  }

  names.by_type.get("FileName") else "the page's own"
}

test outcome {
  "p"               => "p"
  "_"               => "_"
  "path"            => "path"
  "Box"             => "Box"
  " _src2 "         => "_src2"
  "\u{a0}srcPath\t" => "srcPath"
  ""                => "the page's own"
  " \u{3000}"       => "the page's own"
  "2nd"             => "A name can't begin with a digit."
  " box"            => "You've already given that name to your Size."
}

test "a name has up to 40 characters, not counting the spaces around it" {
  longest = "a".repeat(40)
  expect outcome(" {longest} ") == longest
  expect outcome("{longest}a") == "A name can't be longer than 40 characters."
}

test "a name has only ASCII letters, digits and underscores" {
  typed = each("my path", "größe", "$path", "a-b", "a.b", "a\nb", "a\u{200b}b", "٣", "é".repeat(21))
  expect outcome(typed).starts_with("A name can only have")
}

test "a name is free again once its thing has gone" {
  var names = Names()
  names.give("FileName", "path")
  names.give("Size", "box")
  names = names.only(["Key", "Size"])
  names.give("Key", "path")
  expect names.holder("path") == "Key" and names.holder("box") == "Size"
}

test "saved names are held to the same rules" {
  expect json.try_decode<Names>(`{"by_type":{"A":"x","B":"y"}}`)?.holder("y") == "B"
  expect json.try_decode<Names>(each(`{"by_type":{"A":"x","B":"x"}}`, `{"by_type":{"A":"1"}}`))
    is none
}
