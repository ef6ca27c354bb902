// Works out every type that a goal can be made from, and a cheap way to carry each one there.
//
// It's Dijkstra's algorithm, run backward from the goal. A function is an edge from each of its
// needs, so long as all of them are within reach.
import ./reach { Reach }

// Pass the thing to `function` in this `slot`, and go on with the result as the type `next`.
pub data Link { function: Int, slot: Int, next: Text }

// The goal's own lead has no link. `length` counts the links from here to the goal, and `others`
// has the functions that make those calls' other arguments.
pub data Lead { link: Link? = none, length: Int = 0, others: Set<Int> = Set() }

pub type Leads = Map<Text, Lead>

// Each link adds to the price, so following links can't go in a circle.
fn Lead.price(self) -> (Int, Int) { (@length + @others.size, @length) }

pub fn price_of(leads: Leads, name: Str) -> (Int, Int) {
  leads.get(name)?.price() else panic("only a type that has a lead is priced")
}

// Those of these types that tie as the cheapest to carry to the goal.
pub fn nearest(leads: Leads, names: [Text]) -> List<Text> {
  claim every name in result { names.has(name) }
  claim result.is_empty() == names.is_empty()

  best = names.min_by(name => price_of(leads, name)) else return []
  lowest = price_of(leads, best)
  names.filter(name => price_of(leads, name) == lowest)
}

pub fn leads_to(reach: Reach, goal: Str) -> Leads {
  claim all_work(reach, goal, result) and is_complete(reach, goal, result)

  makers = callable_makers(reach)
  var leads = Leads()
  leads[goal] = Lead {}
  var waiting: List<Text> = [goal]
  var ready = List<Text>()
  while not waiting.is_empty() {
    invariant all_work(reach, goal, leads) and leads.has(goal)
    invariant every name: Text {
      if waiting.has(name) or ready.has(name) { leads.has(name) }
    }

    invariant every name, _ in leads { waiting.has(name) or is_traced(reach, leads, name) }

    if ready.is_empty() { ready = nearest(leads, waiting) }
    name = ready.remove(0)
    waiting.retain(it => it != name)
    ids = makers.get(name) else continue
    for done, id in ids {
      invariant all_work(reach, goal, leads) and leads.has(goal) and leads.has(name)
      invariant every other: Text {
        if waiting.has(other) or ready.has(other) { leads.has(other) }
      }

      invariant every other, _ in leads {
        other == name or waiting.has(other) or is_traced(reach, leads, other)
      }

      invariant every maker in ids[..done] {
        every need in reach.start.library.functions[maker].needs { leads.has(need.type_name) }
      }

      trace_back(reach, edit leads, edit waiting, id, name)
    }
  }

  leads
}

pub spec fn all_work(reach: Reach, goal: Str, leads: Leads) -> Bool {
  every name, lead in leads {
    if lead.link is some(link) {
      joins(reach, name, link) and leads.has(link.next)
    } else {
      name == goal
    }
  }
}

// The link's function can be called, takes a `name` in the link's slot, and makes the next type.
pub spec fn joins(reach: Reach, name: Str, link: Link) -> Bool {
  reach.can_make(link.function, link.next)
    and reach.start.library.functions[link.function].needs.get(link.slot)?.type_name == name
}

pub spec fn is_complete(reach: Reach, goal: Str, leads: Leads) -> Bool {
  leads.has(goal) and every name, _ in leads { is_traced(reach, leads, name) }
}

// Everything that one call makes this type from has a lead.
spec fn is_traced(reach: Reach, leads: Leads, name: Str) -> Bool {
  every id, function in reach.start.library.functions {
    if reach.can_make(id, name) {
      every need in function.needs { leads.has(need.type_name) }
    }
  }
}

// For each type, the functions that can make it or one of its subtypes.
fn callable_makers(reach: Reach) -> Map<Text, List<Int>> {
  claim every name: Text, id: Int { is_listed(result, name, id) == reach.can_make(id, name) }

  var makers = Map<Text, List<Int>>()
  for id, function in reach.start.library.functions {
    invariant every name: Text, other: Int {
      is_listed(makers, name, other) == (other < id and reach.can_make(other, name))
    }

    if reach.can_call(id) and function.returns is some(made) {
      list_under(edit makers, reach.start.library.hierarchy.lineage(made), id)
    }
  }

  makers
}

spec fn is_listed(makers: Map<Text, List<Int>>, name: Str, id: Int) -> Bool {
  makers.get(name) is some(ids) and ids.has(id)
}

fn list_under(edit makers: Map<Text, List<Int>>, names: [Text], id: Int) {
  claim every name: Text, other: Int {
    is_listed(makers, name, other)
      == (is_listed(old makers, name, other) or (other == id and names.has(name)))
  }

  for name in names { makers.get_or_insert(name, []).push(id) }
}

// Gives each of this function's needs a lead through it, unless it has one that's as cheap.
fn trace_back(reach: Reach, edit leads: Leads, edit waiting: List<Text>, id: Int, next: Str) {
  spec needs = reach.start.library.functions[id].needs
  proved require reach.can_make(id, next) and leads.has(next)
  claim every need in needs { leads.has(need.type_name) }
  claim every name, _ in old leads { leads.has(name) }
  claim every name: Text {
    waiting.has(name)
      == ((old waiting).has(name) or (leads.has(name) and not (old leads).has(name)))
  }

  claim every name, lead in leads {
    identical((old leads).get(name), some(lead))
      or (lead.link is some(link) and link.next == next and joins(reach, name, link))
  }

  for slot, need in reach.start.library.functions[id].needs {
    // Most needs are as near as `next` already, and so aren't worth pricing again.
    if leads.get(need.type_name) is some(known) and known.price() <= price_of(leads, next) {
      continue
    }

    lead = lead_by(reach, leads, Link { function: id, slot, next })
    if leads.get(need.type_name) is some(known) and known.price() <= lead.price() { continue }
    if not leads.has(need.type_name) { waiting.push(need.type_name) }
    leads[need.type_name] = lead
  }
}

// This only decides how short a sequence is.
fn lead_by(reach: Reach, leads: Leads, link: Link) -> Lead {
  claim result.link == link

  rest = leads.get(link.next) else panic("a link is made to a type that has a lead")
  var others = rest.others

  // Later calls can use this call's result, so they needn't make another.
  _ = others.swap_remove(link.function)
  for slot, need in reach.start.library.functions[link.function].needs {
    if slot == link.slot { continue }
    recipe = reach.recipes.get(need.type_name) else panic("a link's needs have all been reached")
    for call in recipe.calls { others.add(call) }
  }

  Lead { link, length: rest.length + 1, others }
}
