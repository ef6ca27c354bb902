// How a tray was filled, written by name and not by id. That's the form that's saved, since it
// still means the same after the library has been edited.
import json { Json }
import ./library { Library }
import ./tray { Call, Tray }

// An argument is the starting thing of some type, or the result of an earlier step.
pub type Source = given(type_name: Text) | step(number: Int)
pub data Step { signature: Text, arguments: List<Source> }
pub data Trail { have: List<Text> = [], steps: List<Step> = [] }

Source is Json
Step is Json
Trail is Json

pub fn trail_of(tray: Tray) -> Trail {
  var trail = Trail { have: tray.given() }
  var sources = List<Source>()
  for thing in tray.things {
    call = thing.call else {
      sources.push(:given(thing.type_name))
      continue
    }

    arguments = call.arguments.map(at => sources[at])
    sources.push(:step(trail.steps.size))
    trail.steps.push(Step {
      signature: tray.library.functions[call.function].signature(),
      arguments,
    })
  }

  trail
}

// Fills a tray again. A step that can no longer be taken is left out, as is the one that's
// `skipped`, and so is everything that was made from those.
pub fn Trail.replay(self, library: Frozen<Library>, skipped: Int? = none) -> Tray {
  var have = List<Text>()
  for name in @have {
    if library.types.has(name) and not have.has(name) { have.push(name) }
  }

  ids = library.ids()
  var tray = Tray(library, have)
  var positions = Map<Source, Int>()
  for at, name in have { positions[:given(name)] = at }

  for number, step in @steps {
    if skipped == number { continue }
    function = ids.get(step.signature) else continue
    arguments = step.arguments.filter_map(source => positions.get(source))
    if arguments.size < step.arguments.size { continue }
    if tray.add(Call { function, arguments }) { positions[:step(number)] = tray.things.size - 1 }
  }

  tray
}
