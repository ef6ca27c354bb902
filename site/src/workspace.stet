// Everything that someone has chosen for one library. The rest of the page is derived from it.
import json { Json }
import ./notation/listing { Question, read_listing }
import ./rules/avoidance { still_known }
import ./rules/library { Library }
import ./rules/names { Names }
import ./rules/trail { Step, Trail, trail_of }
import ./rules/tray { Tray }

// The `steps` that are left of a suggestion that's being followed, and the choices that it's good
// for. It's kept in the workspace so that a reload or Undo doesn't cut the suggestion short.
pub data Plan { trail: Trail, goal: Text?, avoided: List<Text>, steps: List<Step> }

pub data Workspace {
  source: Text,
  trail: Trail = Trail {},
  goal: Text? = none,
  // The signatures of the functions that a suggestion mustn't use, whether plain or generic.
  avoided: List<Text> = [],
  plan: Plan? = none,
  // These are apart from the trail, so that naming a thing doesn't set a plan aside.
  names: Names = Names(),
}

Plan is Json
Workspace is Json

pub fn Workspace.new(source: Str) -> Workspace { Workspace { source }.revised(source) }

// Keeps as much as still makes sense with another listing. If that leaves no tray, no goal and
// nothing avoided, it starts at the listing's first question.
pub fn Workspace.revised(self, source: Str) -> Workspace {
  spec known = read_listing(source).library
  spec kept = trail_of(@trail.replay(Frozen.of(known)))
  claim result.source == source
  claim result.plan == if source == @source { @plan } else { @plan?.fitted(Frozen.of(known)) }
  claim if kept != Trail {} { result.trail == kept }
  claim if @goal is some(goal) and known.types.has(goal) { result.goal == goal }
  claim every signature: Text {
    result.avoided.has(signature) == (@avoided.has(signature) and known.knows(signature))
  }

  claim every type_name: Text {
    result.names.by_type.get(type_name)
      == if kept.have.has(type_name) { @names.by_type.get(type_name) } else { none }
  }

  listing = read_listing(source)
  var next = Workspace { ..@fitted(Frozen.of(listing.library)), source }
  if next.is_blank() and listing.questions.first() is some(question) {
    next.trail = Trail { have: question.have }
    next.goal = question.goal
  }

  // The same listing is no edit, so it can't end a plan, even one that older work has left stale.
  if source == @source { next.plan = @plan }
  next
}

fn Workspace.is_blank(self) -> Bool { @trail == Trail {} and @goal is none and @avoided.is_empty() }

// Saved work as the page shows it. `goal` is the workspace's, if the library has that type.
pub data Opened { workspace: Workspace, tray: Tray, goal: Text? }

// Work may have been saved when one of its lines was read differently. If that has cost the tray
// anything, the rest follows as it would after an edit. Otherwise the work stays as it was saved,
// which spares every click a fitting, and a goal that the library lacks is just not shown.
pub fn Workspace.opened(take self, library: Frozen<Library>) -> Opened {
  claim result.workspace.source == old @source
  claim if result.goal is some(goal) { goal == old @goal and library.types.has(goal) }

  tray = @trail.replay(library)
  goal = known_goal(@goal, library)
  Opened { workspace: if @trail.is_all_in(tray) { self } else { @fitted(library) }, tray, goal }
}

// Takes out whatever makes no sense with this library.
fn Workspace.fitted(self, library: Frozen<Library>) -> Workspace {
  claim every signature: Text {
    result.avoided.has(signature) == (@avoided.has(signature) and library.knows(signature))
  }

  trail = @trail.fitted(library)
  Workspace {
    source: @source,
    trail,
    names: @names.only(trail.have),
    goal: known_goal(@goal, library),
    avoided: still_known(library, @avoided),
    plan: @plan?.fitted(library),
  }
}

fn known_goal(goal: read Text?, library: Library) -> Text? {
  if goal is some(name) and library.types.has(name) { name } else { none }
}

fn Plan.whole(self) -> Trail { Trail { have: @trail.have, steps: @trail.steps + @steps } }

// The same plan for another library, unless that lacks its goal or a starting thing, or one of the
// calls that are left could no longer be made.
fn Plan.fitted(self, library: Frozen<Library>) -> Plan? {
  claim (result is not none)
    == (@goal is some(goal)
      and library.types.has(goal)
      and (every name in @trail.have { library.types.has(name) })
      and @whole().replay_from(@trail.steps.size, library) is not none)

  // It changes just as the workspace does, so an edit doesn't set it aside.
  claim if result is some(plan) {
    plan.trail == trail_of(@trail.replay(library))
      and plan.goal == @goal
      and plan.steps == @whole().replay_from(@trail.steps.size, library)
      and every signature: Text {
        plan.avoided.has(signature) == (@avoided.has(signature) and library.knows(signature))
      }
  }

  if not @trail.have.all(name => library.types.has(name)) { return none }
  Plan {
    goal: try known_goal(@goal, library),
    trail: @trail.fitted(library),
    avoided: still_known(library, @avoided),
    steps: try @whole().replay_from(@trail.steps.size, library),
  }
}

pub fn Workspace.ask(edit self, question: Question) {
  claim @plan is none and @source == old @source and @names.by_type.is_empty()

  @trail = Trail { have: question.have }
  @goal = question.goal
  @avoided = []
  @plan = none
  @names = Names()
}

// The same workspace with another tray. A thing that has left it takes its name along.
pub fn Workspace.with_trail(self, trail: Trail) -> Workspace {
  claim identical(result, Workspace { ..self, trail, names: result.names })
  claim every type_name: Text {
    result.names.by_type.get(type_name)
      == if trail.have.has(type_name) { @names.by_type.get(type_name) } else { none }
  }

  Workspace { ..self, trail, names: @names.only(trail.have) }
}

// Names the starting thing of this type, or fails with the reason why not.
pub fn Workspace.name(edit self, type_name: Str, typed: Str) {
  // The tray and the suggestion are worked out from the other fields alone.
  claim identical(self, Workspace { ..old self, names: @names })
  claim @planned_trail() == (old self).planned_trail()

  @names.give(type_name, typed)
}

// Takes the first `count` steps of a suggested trail, and plans the rest.
pub fn Workspace.advance(edit self, suggested: Trail, count: Size) {
  require count <= suggested.steps.size
  claim @planned_trail() == suggested and @trail.steps.size == count
  claim identical(self, Workspace { ..old self, trail: @trail, plan: @plan })

  @trail = Trail { have: suggested.have, steps: suggested.steps[..count] }
  @plan = Plan { trail: @trail, goal: @goal, avoided: @avoided, steps: suggested.steps[count..] }
}

// The whole of the suggestion that's being followed, whenever the tray, the goal and what's avoided
// are as they were. So a change only sets it aside, and changing back brings it back.
pub fn Workspace.planned_trail(self) -> Trail? {
  claim (result is not none)
    == (@plan is some(made)
      and made.trail == @trail
      and made.goal == @goal
      and every signature: Text { made.avoided.has(signature) == @avoided.has(signature) })
  claim if result is some(whole) and @plan is some(made) {
    whole.have == @trail.have and whole.steps == @trail.steps + made.steps
  }

  plan = try @plan
  if plan.trail != @trail or plan.goal != @goal { return none }
  if Set.of(plan.avoided) != Set.of(@avoided) { return none }
  plan.whole()
}
