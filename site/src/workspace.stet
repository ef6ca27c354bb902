// Everything that someone has chosen for one library. The rest of the page is derived from it.
import json { Json }
import ./notation/listing { Question, read_listing }
import ./rules/trail { Trail, trail_of }

pub data Workspace {
  source: Text,
  trail: Trail = Trail {},
  goal: Text? = none,
  // The signatures of the functions that a suggestion mustn't use.
  avoided: List<Text> = [],
}

Workspace is Json

pub fn Workspace.new(source: Str) -> Workspace { Workspace { source }.revised(source) }

// Keeps as much as still makes sense with another listing. If that's nothing, it starts at the
// listing's first question.
pub fn Workspace.revised(self, source: Str) -> Workspace {
  listing = read_listing(source)
  library = Frozen.of(listing.library)
  ids = library.ids()
  var next = Workspace {
    source,
    trail: trail_of(@trail.replay(library)),
    goal: if @goal is some(name) and library.types.has(name) { name } else { none },
    avoided: @avoided.filter(signature => ids.has(signature)),
  }

  if next == Workspace { source } and listing.questions.first() is some(question) {
    next.ask(question)
  }

  next
}

pub fn Workspace.ask(edit self, question: Question) {
  @trail = Trail { have: question.have }
  @goal = question.goal
  @avoided = []
}
