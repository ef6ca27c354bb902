// Works out every type that can be reached from a tray, and a cheap way to make each one.
//
// It's Dijkstra's algorithm, but a function is only an edge once all of its needs have been
// reached. Each round adopts the cheapest of the functions that would make something new.
import ./function { Function }
import ./tray { Tray }

// How to get a type: by calling `function`, or from the tray if that's none. `calls` has every
// function that's involved, so that one whose result is used twice is only paid for once.
pub data Recipe { function: Int? = none, round: Size = 0, calls: Set<Int> = Set() }

type Recipes = Map<Text, Recipe>

pub type Reach {
  pub readonly start: Tray,
  // The ids of the functions that mustn't be used.
  pub readonly avoided: Set<Int>,
  pub readonly recipes: Map<Text, Recipe>,
}
  claim is_on_track(@start, @avoided, @recipes)
  // One more call couldn't make anything that's left out.
  claim every id, function in @start.library.functions {
    @avoided.has(id) or not makes_something_new(function, @recipes)
  }

// Every recipe works, and there's one for each thing in the tray and each ancestor of what's
// reached.
spec fn is_on_track(start: Tray, avoided: Set<Int>, recipes: Recipes) -> Bool {
  (every name, recipe in recipes { works(start, avoided, recipes, name, recipe) })
    and (every thing in start.things { recipes.has(thing.type_name) })
    and every low: Text, high: Text {
      if recipes.has(low) and start.library.fits(low, high) { recipes.has(high) }
    }
}

// A recipe only needs types from earlier rounds, so following recipes can't go in a circle.
spec fn works(start: Tray, avoided: Set<Int>, recipes: Recipes, name: Str, recipe: Recipe) -> Bool {
  id = recipe.function else return start.has(name)
  function = start.library.functions.get(id) else return false
  made = function.returns else return false
  not avoided.has(id) and start.library.fits(made, name) and every need in function.needs {
    recipes.get(need.type_name) is some(earlier) and earlier.round < recipe.round
  }
}

fn makes_something_new(function: Function, recipes: Recipes) -> Bool {
  made = function.returns else return false
  not recipes.has(made) and function.needs.all(need => recipes.has(need.type_name))
}

// A recipe with fewer of the `costly` functions is preferred, however many calls it takes.
pub fn Reach.new(
  take start: Tray,
  take avoided: Set<Int> = Set(),
  costly: Set<Int> = Set(),
) -> Reach {
  claim identical(result.start, start) and identical(result.avoided, avoided)

  var recipes = held_recipes(start)
  var round: Size = 1
  loop {
    invariant is_on_track(start, avoided, recipes)
    invariant every _, recipe in recipes { recipe.round < round }

    offers = find_offers(start, avoided, recipes)
    if offers.is_empty() { break }

    spec before = recipes
    for id in cheapest(start, recipes, offers, costly) {
      invariant is_on_track(start, avoided, recipes)
      invariant every _, recipe in recipes { recipe.round <= round }
      invariant every name, recipe in before { identical(recipes.get(name), some(recipe)) }

      adopt(start, avoided, edit recipes, id, round)
    }

    round += 1
  }

  Reach { start, avoided, recipes }
}

pub fn Reach.has(self, name: Str) -> Bool { @recipes.has(name) }

// Whether this function is allowed, has a result, and has all its needs within reach.
pub fn Reach.can_call(self, id: Int) -> Bool {
  function = @start.library.functions.get(id) else return false
  not @avoided.has(id)
    and function.returns is not none
    and function.needs.all(need => @has(need.type_name))
}

pub spec fn Reach.can_make(self, id: Int, wanted: Str) -> Bool {
  @can_call(id)
    and @start.library.functions[id].returns is some(made)
    and @start.library.fits(made, wanted)
}

fn held_recipes(start: Tray) -> Recipes {
  claim every name: Text { result.has(name) == start.has(name) }
  claim every _, recipe in result { recipe.function is none and recipe.round == 0 }

  var recipes = Recipes()
  for thing in start.things {
    add_recipe(edit recipes, start.library.hierarchy.lineage(thing.type_name), Recipe {})
  }

  recipes
}

// Gives the recipe to each of these types that has none yet.
fn add_recipe(edit recipes: Recipes, names: [Text], recipe: Recipe) {
  claim every name: Text {
    identical(
      recipes.get(name),
      if names.has(name) and not (old recipes).has(name) {
        some(recipe)
      } else {
        (old recipes).get(name)
      },
    )
  }

  for name in names {
    if not recipes.has(name) { recipes[name] = recipe }
  }
}

fn find_offers(start: Tray, avoided: Set<Int>, recipes: Recipes) -> List<Int> {
  spec functions = start.library.functions
  claim every id: Int {
    result.has(id)
      == (0 <= id < functions.size
        and not avoided.has(id)
        and makes_something_new(functions[id], recipes))
  }

  var offers = List<Int>()
  for id, function in start.library.functions {
    if not avoided.has(id) and makes_something_new(function, recipes) { offers.push(id) }
  }

  offers
}

// The offers that tie for the lowest price. This only decides how short a sequence is.
fn cheapest(start: Tray, recipes: Recipes, offers: [Int], costly: Set<Int>) -> List<Int> {
  claim every id in result { offers.has(id) }

  prices = offers.map(id => {
    calls = calls_for(start, recipes, id)
    (calls.count(call => costly.has(call)), calls.size)
  })

  lowest = prices.min()

  var best = List<Int>()
  for at, id in offers {
    if prices[at] == lowest { best.push(id) }
  }

  best
}

fn calls_for(start: Tray, recipes: Recipes, id: Int) -> Set<Int> {
  var calls = Set.of([id])
  for need in start.library.functions[id].needs {
    recipe = recipes.get(need.type_name) else panic("an offer's needs have all been reached")
    for call in recipe.calls { calls.add(call) }
  }

  calls
}

// Makes a function the recipe for its result, and for that type's ancestors.
fn adopt(start: Tray, avoided: Set<Int>, edit recipes: Recipes, id: Int, round: Size) {
  proved require is_on_track(start, avoided, recipes)
  proved require 0 <= id < start.library.functions.size and not avoided.has(id)
  proved require start.library.functions[id].returns is not none
  proved require every need in start.library.functions[id].needs {
    recipes.get(need.type_name) is some(earlier) and earlier.round < round
  }

  claim is_on_track(start, avoided, recipes)
  claim every name, recipe in old recipes { identical(recipes.get(name), some(recipe)) }
  claim every name, recipe in recipes { (old recipes).has(name) or recipe.round == round }

  made = start.library.functions[id].returns else never
  recipe = Recipe { function: id, round, calls: calls_for(start, recipes, id) }
  add_recipe(edit recipes, start.library.hierarchy.lineage(made), recipe)
}

// No sequence of calls, however it was found, gets to a type that's said to be out of reach.
pub proof fn misses_nothing(reach: Reach, sequence: Tray, goal: Text) {
  require sequence.continues(reach.start)
  require every at in reach.start.things.size..sequence.things.size {
    if sequence.things[at].call is some(call) { not reach.avoided.has(call.function) }
  }

  claim if sequence.has(goal) { reach.has(goal) }

  stays_within(reach, sequence, goal)
}

// The same goes for a sequence that begins with any things that are within reach.
pub proof fn stays_within(reach: Reach, sequence: Tray, goal: Str) {
  require identical(sequence.library, reach.start.library)
  require every thing in sequence.things {
    reach.has(thing.type_name)
      or (thing.call is some(call) and not reach.avoided.has(call.function))
  }

  claim if sequence.has(goal) { reach.has(goal) }

  prove every at in 0..sequence.things.size { reach.has(sequence.things[at].type_name) }
}
