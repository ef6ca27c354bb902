test contents {
  "Image"                 => []
  "Map<List<Key>, Row[]>" => ["List<Key>", "Row[]"]
  "dict[str, Pair<é, ü>]" => ["str", "Pair<é, ü>"]
  "List<Image>[][]"       => ["List<Image>[]"]
}

expect parts_of("Map<fs::File, list[Row][]>")
  == ["Map<fs::File, list[Row][]>", "fs::File", "list[Row][]", "list[Row]", "Row"]

test "variables are filled in all at once, and only where they're whole words" {
  expect Pattern("Map<K, KV<V[], K>>", ["K", "V"]).filled(["V", "List<K>"])
    == "Map<V, KV<List<K>[], V>>"
}

fn matched(pattern: Str, name: Str) -> List<Text>? { Pattern(pattern, ["T"]).types_for(name) }

test matched {
  "List<T>", "List<Map<Key, Row>>" => ["Map<Key, Row>"]
  "List<T>", "List[Row]"           => none
  "List<T>", "List<Row>[]"         => none
  "List<T>", "List<Key, Row>"      => none
  "T[]", "Row[][]"                 => ["Row[]"]
  "T[]", "list[Row]"               => none
  "list[T[]]", "list[Row[]]"       => ["Row"]
  "Pair<T, T>", "Pair<Row, Row>"   => ["Row"]
  "Pair<T, T>", "Pair<Row, Key>"   => none
}

type Shape = first | second | row | list(Shape) | square(Shape) | array(Shape) | pair(Shape, Shape)

fn spelled(shape: Shape, first: Str, second: Str) -> Text {
  match shape {
    :first => first
    :second => second
    :row => "Row"
    :list(item) => "List<{spelled(item, first, second)}>"
    :square(item) => "List[{spelled(item, first, second)}]"
    :array(item) => "{spelled(item, first, second)}[]"
    :pair(left, right) => "Pair<{spelled(left, first, second)}, {spelled(right, first, second)}>"
  }
}

test "whatever a pattern is filled with is found again" (around: Shape, one: Shape, other: Shape) {
  shape = Shape.pair(around, :pair(:second, :first))
  types: List<Text> = [spelled(one, "Key", "Größe"), spelled(other, "Key", "Größe")]
  pattern = Pattern(spelled(shape, "A", "B"), ["A", "B"])
  name = spelled(shape, types[0], types[1])
  expect pattern.filled(types) == name and pattern.types_for(name) == types
}
