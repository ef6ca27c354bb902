// Everything that someone has chosen for one library. The rest of the page is derived from it.
import json { Json }
import ./notation/listing { Question, read_listing }
import ./rules/trail { Trail }

pub data Workspace {
  source: Text,
  trail: Trail = Trail {},
  goal: Text? = none,
  // The signatures of the functions that a suggestion mustn't use.
  avoided: List<Text> = [],
}

Workspace is Json

// Starts at the listing's first question, if it has one.
pub fn Workspace.new(source: Str) -> Workspace {
  var workspace = Workspace { source }
  if read_listing(source).questions.first() is some(question) { workspace.ask(question) }
  workspace
}

pub fn Workspace.ask(edit self, question: Question) {
  @trail = Trail { have: question.have }
  @goal = question.goal
  @avoided = []
}
