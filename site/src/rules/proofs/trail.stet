// The lemmas that show that a tray comes back from its trail, and when a trail's last steps do.
part of trail

proof fn given_first(things: [Thing], count: Size) {
  require count <= things.size
    and every at, thing in things { (thing.call is none) == (at < count) }
  claim things.filter(thing => thing.call is none) == things[..count]

  if things.size > count { given_first(things[..things.size - 1], count) }
}

proof fn keeps_known_types(library: Library, names: [Text]) {
  require every at, name in names { library.types.has(name) and not names[..at].has(name) }
  claim known_once(library, names) == names

  if names.size > 0 { keeps_known_types(library, names[..names.size - 1]) }
}

// This is a replay of the tray's own trail, in its own library.
spec fn Replay.is_of(self, tray: Tray) -> Bool {
  count = @trail.have.size
  is_orderly(tray, count)
    and identical(@library, tray.library)
    and @skipped is none
    and @have() == @trail.have
    and (every at, name in @trail.have { tray.things[at].type_name == name })
    and (every at in 0..=tray.things.size { calls_before(tray, at) == max(at - count, 0) })
    and records(@trail.steps, tray, tray.things.size)
}

// Each step before `end` is kept, with the type and the position that it had.
spec fn Replay.keeps_all(self, tray: Tray, end: Int) -> Bool {
  count = @trail.have.size
  (every number in 0..end {
    @made_by(number) is some(made) and tray.things.get(count + number)?.type_name == made
  }) and every number in 0..=end { @size_before(number) == count + number }
}

proof fn keeps_steps(tray: Tray, rule: Replay, end: Int) {
  require rule.is_of(tray) and 0 <= end <= rule.trail.steps.size
  claim rule.keeps_all(tray, end)
  decreases end

  if end > 0 {
    number = end - 1
    keeps_steps(tray, rule, number)
    at = rule.trail.have.size + number
    prove calls_before(tray, at) == number
    if tray.things[at].call is some(call) {
      prove every slot, source in rule.trail.steps[number].arguments {
        is_before(source, number)
          and rule.kept(source) == tray.things[call.arguments[slot]].type_name
      }
    }
  }
}

proof fn same_thing(tray: Tray, rule: Replay, again: Tray, at: Int) {
  require rule.is_of(tray)
    and rule.keeps_all(tray, rule.trail.steps.size)
    and 0 <= at < tray.things.size
  require identical(again.library, tray.library) and rule.has_filled(again, rule.trail.steps.size)
  claim again.things.get(at) == tray.things[at]

  if tray.things[at].call is some(call) {
    number = calls_before(tray, at)
    prove rule.size_before(number) == at and rule.made_by(number) is not none
    prove every slot, source in rule.trail.steps[number].arguments {
      rule.position(source) == call.arguments[slot]
    }
  }
}

// Whether a step is kept doesn't depend on the steps after it.
proof fn starts_alike(short: Replay, long: Replay, end: Int) {
  require identical(short.library, long.library) and short.skipped == long.skipped
  require short.trail.have == long.trail.have and short.trail.steps.is_prefix_of(long.trail.steps)
  require 0 <= end <= short.trail.steps.size
  claim every number in 0..end { short.made_by(number) == long.made_by(number) }
  claim short.size_before(end) == long.size_before(end)
  decreases end

  if end > 0 { starts_alike(short, long, end - 1) }
}

proof fn grows_by_kept(rule: Replay, first: Int, end: Int) {
  require 0 <= first <= end
  claim rule.size_before(end) <= rule.size_before(first) + end - first
  claim (rule.size_before(end) == rule.size_before(first) + end - first)
    == every number in first..end { rule.made_by(number) is not none }
  decreases end

  if end > first { grows_by_kept(rule, first, end - 1) }
}
