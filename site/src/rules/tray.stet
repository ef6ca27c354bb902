// The things that someone has. Each was given at the start, or was made by a call from things
// before it. A suggested sequence is a longer tray, so the one claim here covers both.
import ./function { Function }
import ./library { Library }

// `function` is an id in the library, and `arguments` are positions in the tray.
pub data Call { function: Int, arguments: List<Int> }
pub data Thing { type_name: Text, call: Call? = none }

pub type Tray { pub readonly library: Frozen<Library>, pub readonly things: List<Thing> }
  // Every argument comes from earlier in the tray, and may stand in for its parameter.
  claim every at in 0..@things.size { is_sound(@library, @things, at) }

spec fn is_sound(library: Library, things: [Thing], at: Int) -> Bool {
  require 0 <= at < things.size

  call = things[at].call else return true
  function = library.functions.get(call.function) else return false
  function.returns == things[at].type_name
    and call.arguments.size == function.needs.size
    and every slot, source in call.arguments {
      0 <= source < at and library.fits(things[source].type_name, function.needs[slot].type_name)
    }
}

// A starting tray, with one thing of each of these types.
pub fn Tray.new(take library: Frozen<Library>, have: [Text]) -> Tray {
  claim identical(result.library, library)
  claim result.things == have.map(type_name => Thing { type_name })

  Tray { library, things: have.map(type_name => Thing { type_name }) }
}

// This tray as it would be if it were handed one more thing of each of these types.
pub fn Tray.supplied(self, names: [Text]) -> Tray {
  claim identical(result.library, @library)
  claim result.things == @things + names.map(type_name => Thing { type_name })

  Tray { library: @library, things: @things + names.map(type_name => Thing { type_name }) }
}

// Whether anything in the tray may stand in for `wanted`.
pub fn Tray.has(self, wanted: Str) -> Bool {
  @things.any(thing => @library.fits(thing.type_name, wanted))
}

// The types that a function needs and the tray doesn't have. It can be called if there are none.
pub fn Tray.lacks(self, function: Function) -> List<Text> {
  claim result.is_empty() == (every need in function.needs { @has(need.type_name) })
  claim every name: Text {
    result.has(name) == (not @has(name) and any need in function.needs { need.type_name == name })
  }

  var names = List<Text>()
  for need in function.needs {
    if not @has(need.type_name) and not names.has(need.type_name) { names.push(need.type_name) }
  }

  names
}

// The types of the things that no call made.
pub fn Tray.given(self) -> List<Text> {
  @things.filter(thing => thing.call is none).map(thing => thing.type_name)
}

// Whether this tray is `start` followed by nothing but calls.
pub spec fn Tray.continues(self, start: Tray) -> Bool {
  identical(@library, start.library)
    and @things.size >= start.things.size
    and (every at in 0..start.things.size { @things[at] == start.things[at] })
    and (every at in start.things.size..@things.size { @things[at].call is not none })
}

// None of the calls from this position on is to one of these functions.
pub spec fn Tray.avoids(self, functions: Set<Int>, from: Size) -> Bool {
  every at in from..@things.size {
    if @things[at].call is some(call) { not functions.has(call.function) }
  }
}

pub fn Tray.is_given(self, at: Int) -> Bool { 0 <= at < @things.size and @things[at].call is none }

// Whether the thing at `at` is the one at `source`, or is made from it.
pub spec fn Tray.comes_from(self, at: Int, source: Int) -> Bool {
  decreases at

  if at == source { return true }
  call = @things.get(at)?.call else return false
  any argument in call.arguments { 0 <= argument < at and @comes_from(argument, source) }
}

// For each thing, whether it's the one at `source` or is made from it.
pub fn Tray.offspring(self, source: Int) -> List<Bool> {
  claim result.size == @things.size
  claim every at in 0..result.size { result[at] == @comes_from(at, source) }

  var marks = List<Bool>()
  for at, thing in @things {
    is_made_from = thing.call is some(call) and call.arguments.any(argument => marks[argument])
    marks.push(at == source or is_made_from)
  }

  marks
}

// Whether the last thing comes from the one at `source`.
pub fn Tray.last_comes_from(self, source: Int) -> Bool {
  claim result == (@things.size > 0 and @comes_from(@things.size - 1, source))

  @offspring(source).last() == true
}

// The positions of the starting things that the last thing isn't made from, in order.
pub fn Tray.unused(self) -> List<Int> {
  claim every source: Int {
    result.has(source) == (@is_given(source) and not @comes_from(@things.size - 1, source))
  }

  claim every at in 1..result.size { result[at - 1] < result[at] }

  var sources = List<Int>()
  for source in 0..@things.size {
    invariant every it: Int {
      sources.has(it) == (it < source and @is_given(it) and not @comes_from(@things.size - 1, it))
    }

    if @is_given(source) and not @last_comes_from(source) { sources.push(source) }
  }

  sources
}

// Whether the thing at `source` exists and may stand in for `wanted`.
pub fn Tray.offers(self, source: Int, wanted: Str) -> Bool {
  0 <= source < @things.size and @library.fits(@things[source].type_name, wanted)
}

// Whether this call has a result, and has the right arguments.
pub fn Tray.allows(self, call: Call) -> Bool {
  function = @library.functions.get(call.function) else return false
  if function.returns is none or call.arguments.size != function.needs.size { return false }
  for slot, need in function.needs {
    if not @offers(call.arguments[slot], need.type_name) { return false }
  }

  true
}

// Adds a call's result. Returns false, and changes nothing, if the call isn't allowed.
pub fn Tray.add(edit self, take call: Call) -> Bool {
  claim result == (old self).allows(call)
  claim @continues(old self)
  claim @things.size == old @things.size + (if result { 1 } else { 0 })
  claim if result { @things[@things.size - 1].call == call }

  if not @allows(call) { return false }
  type_name = @library.functions[call.function].returns else never
  @things.push(Thing { type_name, call })
  true
}

// Calls a function with things from the tray. Returns false if it can't be called, or has no
// result.
pub fn Tray.follow(edit self, id: Int, suggested: [Call] = []) -> Bool {
  require 0 <= id < @library.functions.size
  spec function = old @library.functions[id]
  claim result
    == (function.returns is not none
      and every need in function.needs { (old self).has(need.type_name) })
  claim @continues(old self)
  claim @things.size == old @things.size + (if result { 1 } else { 0 })
  claim if result { @things[@things.size - 1].call?.function == id }

  // A suggested call is made just as it's shown, once its arguments are in the tray.
  claim if suggested.first_where(it => it.function == id and (old self).allows(it)) is some(shown) {
    result and @things[@things.size - 1].call == shown
  }

  if suggested.first_where(it => it.function == id and @allows(it)) is some(call) {
    return @add(call)
  }

  var arguments = List<Int>()
  for done, need in @library.functions[id].needs {
    invariant every slot in 0..done { @offers(arguments[slot], function.needs[slot].type_name) }

    source = @choose(need.type_name, arguments) else return false
    arguments.push(source)
  }

  @add(Call { function: id, arguments })
}

// The newest thing that fits is usually the one that's being worked on. One that the call hasn't
// `taken` yet is better, so that blend(Image, Image) gets two images if there are two.
pub fn Tray.choose(self, wanted: Str, taken: [Int]) -> Int? {
  claim if result is some(source) { @offers(source, wanted) } else { not @has(wanted) }

  fitting = @sources_for(wanted, @things.size)
  fitting.last_where(source => not taken.has(source)) else fitting.last()
}

// The positions before `end` whose things may stand in for `wanted`.
pub fn Tray.sources_for(self, wanted: Str, end: Int) -> List<Int> {
  claim every source: Int {
    result.has(source) == (source < end and @offers(source, wanted))
  }

  var sources = List<Int>()
  for source in 0..end {
    if @offers(source, wanted) { sources.push(source) }
  }

  sources
}

// Gives the call at `at` another argument. Returns false unless that's earlier, and fits.
pub fn Tray.pass(edit self, at: Int, slot: Int, source: Int) -> Bool {
  spec before = old self
  claim result
    == (before.things.get(at)?.call is some(was)
      and before.library.functions[was.function].needs.get(slot) is some(parameter)
      and source < at
      and before.offers(source, parameter.type_name))
  claim if not result { identical(self, before) }

  // That one argument is all that changes.
  claim identical(@library, before.library)
  claim if result and before.things[at].call is some(was) {
    passed = Call { ..was, arguments: was.arguments.with_item_at(slot, source) }
    @things == before.things.with_item_at(at, Thing { ..before.things[at], call: passed })
  }

  thing = @things.get(at) else return false
  var call = thing.call else return false
  need = @library.functions[call.function].needs.get(slot) else return false
  if source >= at or not @offers(source, need.type_name) { return false }

  call.arguments[slot] = source
  @things[at].call = call
  true
}

// More calls don't change what a thing was made from.
pub proof fn keeps_origins(start: Tray, longer: Tray, at: Int, source: Int) {
  require longer.continues(start) and 0 <= at < start.things.size
  claim longer.comes_from(at, source) == start.comes_from(at, source)
  decreases at

  if start.things[at].call is some(call) {
    prove every argument in call.arguments {
      longer.comes_from(argument, source) == start.comes_from(argument, source)
    } by {
      keeps_origins(start, longer, argument, source)
    }
  }
}
