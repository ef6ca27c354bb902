// Everything that someone has chosen for one library. The rest of the page is derived from it.
import ./notation/listing { Question, read_listing }
import ./rules/trail { Trail }

pub data Workspace { source: Text, trail: Trail = Trail {} }

// Starts at the listing's first question, if it has one.
pub fn Workspace.new(source: Str) -> Workspace {
  var workspace = Workspace { source }
  if read_listing(source).questions.first() is some(question) { workspace.ask(question) }
  workspace
}

pub fn Workspace.ask(edit self, question: Question) { @trail = Trail { have: question.have } }
