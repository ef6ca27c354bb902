// How a tray was filled, written by name and not by id. That's the form that's saved, since it
// still means the same after the library has been edited.
import json { Json }
import ./library { Library }
import ./tray { Call, Thing, Tray }

part proofs/trail

// An argument is the starting thing of some type, or the result of an earlier step.
pub type Source = given(type_name: Text) | step(number: Int)
pub data Step { signature: Text, arguments: List<Source> }
pub data Trail { have: List<Text> = [], steps: List<Step> = [] }

Source is Json
Step is Json
Trail is Json

pub fn trail_of(tray: Tray) -> Trail {
  claim result.have == tray.given() and records(result.steps, tray, tray.things.size)

  var trail = Trail { have: tray.given() }
  var sources = List<Source>()
  for done, thing in tray.things {
    invariant trail.have == tray.given() and records(trail.steps, tray, done)
    invariant sources.size == done and every at in 0..done { is_source(sources[at], tray, at) }

    call = thing.call else {
      sources.push(:given(thing.type_name))
      continue
    }

    arguments = call.arguments.map(at => sources[at])
    sources.push(:step(trail.steps.size))
    trail.steps.push(Step {
      signature: tray.library.functions[call.function].signature(),
      arguments,
    })
  }

  trail
}

// There's a step for each call before `end`, in order, with that call's function and arguments.
spec fn records(steps: [Step], tray: Tray, end: Int) -> Bool {
  require 0 <= end <= tray.things.size

  steps.size == calls_before(tray, end) and every at in 0..end {
    if tray.things[at].call is some(call) {
      steps.get(calls_before(tray, at)) is some(step)
        and step.signature == tray.library.functions[call.function].signature()
        and step.arguments.size == call.arguments.size
        and every slot, source in step.arguments { is_source(source, tray, call.arguments[slot]) }
    }
  }
}

// Whether `source` stands for the thing at `at`.
spec fn is_source(source: Source, tray: Tray, at: Int) -> Bool {
  thing = tray.things.get(at) else return false
  match source {
    :given(name) => thing.call is none and name == thing.type_name
    :step(number) => thing.call is not none and number == calls_before(tray, at)
  }
}

spec fn calls_before(tray: Tray, end: Int) -> Int {
  require 0 <= end <= tray.things.size

  tray.things[..end].count(thing => thing.call is not none)
}

// Fills a tray again. A step that can no longer be taken is left out, as is the one that's
// `skipped`, and so is everything that was made from those.
pub fn Trail.replay(self, library: Frozen<Library>, skipped: Int? = none) -> Tray {
  spec rule = Replay { trail: self, library, skipped }
  claim identical(result.library, library)
  claim rule.has_filled(result, @steps.size)

  var have = List<Text>()
  for done, name in @have {
    invariant have == known_once(library, @have[..done])

    if library.types.has(name) and not have.has(name) { have.push(name) }
  }

  ids = library.ids()
  var tray = Tray(library, have)
  var positions = Map<Source, Int>()
  for at, name in have {
    invariant every source: Source {
      positions.get(source)
        == if source is :given(type_name) { have[..at].find(type_name) } else { none }
    }

    positions[:given(name)] = at
  }

  for number, step in @steps {
    invariant identical(tray.library, library) and rule.has_filled(tray, number)
    invariant every source: Source {
      positions.get(source)
        == if is_before(source, number) and rule.kept(source) is not none {
          some(rule.position(source))
        } else {
          none
        }
    }

    invariant every source, at in positions { tray.things.get(at)?.type_name == rule.kept(source) }

    if skipped == number { continue }
    function = ids.get(step.signature) else continue
    arguments = look_up(positions, step.arguments) else continue
    prove tray.allows(Call { function, arguments }) == (rule.made_by(number) is not none)
    if tray.add(Call { function, arguments }) { positions[:step(number)] = tray.things.size - 1 }
  }

  tray
}

// What's left of the trail with this library.
pub fn Trail.fitted(self, library: Frozen<Library>) -> Trail { trail_of(@replay(library)) }

// Whether the trail's replay has left nothing out.
pub fn Trail.is_all_in(self, replayed: Tray) -> Bool {
  @have.all(name => replayed.library.types.has(name)) and trail_of(replayed).steps == @steps
}

// The steps from `first` on, with their arguments numbered as they are after a replay. Returns none
// if any of those steps can no longer be taken.
pub fn Trail.replay_from(self, first: Size, library: Frozen<Library>) -> List<Step>? {
  require first <= @steps.size
  spec rule = Replay { trail: self, library, skipped: none }
  claim (result is not none)
    == every number in first..@steps.size { rule.made_by(number) is not none }
  claim if result is some(steps) { steps.size == @steps.size - first }

  begun = Trail { have: @have, steps: @steps[..first] }
  whole = @replay(library)
  count = @steps.size - first
  proof starts_alike(Replay { trail: begun, library, skipped: none }, rule, first)
  proof grows_by_kept(rule, first, @steps.size)
  if whole.things.size != begun.replay(library).things.size + count { return none }

  steps = trail_of(whole).steps
  steps[steps.size - count..]
}

// Where these things are, or none if any of them is gone.
fn look_up(positions: Map<Source, Int>, sources: [Source]) -> List<Int>? {
  claim if result is some(found) {
    found.size == sources.size
      and every slot, source in sources { positions.get(source) == found[slot] }
  } else {
    any source in sources { not positions.has(source) }
  }

  var found = List<Int>()
  for source in sources { found.push(try positions.get(source)) }

  found
}

// What a replay keeps, and where it puts each thing.
spec data Replay { trail: Trail, library: Library, skipped: Int? }

// The tray has the starting things, and then the call of each step before `end` that's kept, with
// the arguments that it had. It has nothing else.
spec fn Replay.has_filled(self, tray: Tray, end: Int) -> Bool {
  require 0 <= end <= @trail.steps.size

  tray.things.size == @size_before(end)
    and (every at, type_name in @have() { tray.things.get(at) == Thing { type_name } })
    and every number in 0..end {
      step = @trail.steps[number]
      if @made_by(number) is not none {
        tray.things.get(@size_before(number))?.call is some(call)
          and @library.id_of(step.signature) == call.function
          and call.arguments.size == step.arguments.size
          and every slot, source in step.arguments { call.arguments[slot] == @position(source) }
      }
    }
}

spec fn Replay.have(self) -> [Text] { known_once(@library, @trail.have) }

// These names in their order, without repeats or any that the library doesn't know.
spec fn known_once(library: Library, names: [Text]) -> [Text] {
  claim every name: Text {
    result.has(name) == (names.has(name) and library.types.has(name))
  }

  claim every at, name in result { not result[..at].has(name) }

  last = names.last() else return []
  earlier = known_once(library, names[..names.size - 1])
  if library.types.has(last) and not earlier.has(last) { earlier + [last] } else { earlier }
}

// The type of this thing, if it's kept.
spec fn Replay.kept(self, source: Source) -> Text? {
  match source {
    :given(name) => if @have().has(name) { name } else { none }
    :step(number) => @made_by(number)
  }
}

// A step is kept unless it's skipped, its function is gone, or one of its arguments is gone or no
// longer fits.
spec fn Replay.made_by(self, number: Int) -> Text? {
  decreases number

  step = try @trail.steps.get(number)
  function = @library.functions[try @library.id_of(step.signature)]
  if @skipped == number or step.arguments.size != function.needs.size { return none }
  is_possible = every slot, source in step.arguments {
    wanted = function.needs[slot].type_name
    match source {
      :given(name) => @have().has(name) and @library.fits(name, wanted)
      :step(earlier) =>
        0 <= earlier < number and @made_by(earlier) is some(made) and @library.fits(made, wanted)
    }
  }

  if is_possible { function.returns } else { none }
}

spec fn is_before(source: Source, end: Int) -> Bool {
  if source is :step(number) { 0 <= number < end } else { true }
}

spec fn Replay.position(self, source: Source) -> Int {
  match source {
    :given(name) => @have().find(name) else -1
    :step(number) => @size_before(number)
  }
}

spec fn Replay.size_before(self, end: Int) -> Int {
  @have().size + range_list(0, end).count(number => @made_by(number) is not none)
}

// The first `count` things are given, and are of different known types. The rest are calls, whose
// signatures name just their own functions.
pub spec fn is_orderly(tray: Tray, count: Size) -> Bool {
  count <= tray.things.size and every at, thing in tray.things {
    if thing.call is some(call) {
      at >= count
        and tray.library.id_of(tray.library.functions[call.function].signature()) == call.function
    } else {
      at < count
        and tray.library.types.has(thing.type_name)
        and every earlier in 0..at { tray.things[earlier].type_name != thing.type_name }
    }
  }
}

// Every change to the page's tray is saved as a trail and replayed, which mustn't alter it.
pub proof fn comes_back(tray: Tray, count: Size) {
  require is_orderly(tray, count)
  claim trail_of(tray).replay(tray.library).things == tray.things

  trail = trail_of(tray)
  again = trail.replay(tray.library)
  rule = Replay { trail, library: tray.library, skipped: none }
  given_first(tray.things, count)
  keeps_known_types(tray.library, trail.have)
  keeps_steps(tray, rule, trail.steps.size)
  prove every at in 0..tray.things.size { again.things[at] == tray.things[at] } by {
    same_thing(tray, rule, again, at)
  }
}
