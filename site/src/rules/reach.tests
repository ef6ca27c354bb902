import ./helpers { tray_of }

fn reached(source: Str, have: [Text], avoided: [Int] = []) -> List<Text> {
  Reach(tray_of(source, have), avoided: Set.of(avoided)).recipes.keys().sorted()
}

test "a function counts only when all of its needs are reached" {
  source = "join(B, C) -> D\nf(A) -> B"
  expect reached(source, ["A"]) == ["A", "B"]
  expect reached(source, ["A", "C"]) == ["A", "B", "C", "D"]
  expect reached(source, ["A", "C"], avoided: [1]) == ["A", "C"]
}

test "reaching a type reaches its parents, and not its subtypes" {
  expect reached("type C extends B\ntype B extends A\nf() -> B\ng(C) -> D", []) == ["A", "B"]
}

expect reached("f(A) -> B\ng(B) -> A", []).is_empty()

test "a result that's used twice is paid for once" {
  source = """
    p(A) -> P
    q(P) -> Q
    twice(Q, Q) -> Goal
    r(Q) -> R
    longer(R) -> Goal
    """
  expect Reach(tray_of(source, ["A"])).recipes.get("Goal")?.function == 2
  expect Reach(tray_of(source, ["A"]), costly: Set.of([2])).recipes.get("Goal")?.function == 4
}
