// The lines of a listing that may have variables.
import ./function { Function }
import ./pattern { Pattern }

// A function as it's written, and its variables in the order that its needs first have them.
pub data Generic { function: Function, variables: List<Text> }

// The function with a type for each variable.
pub fn Generic.filled(self, types: [Text]) -> Function {
  @function.with_types(name => Pattern(name, @variables).filled(types))
}

// The signature with the variables numbered, so that it stays the same when one is renamed. No
// type's name has a "#".
pub fn Generic.signature(self) -> Text {
  @filled(List.filled_by(@variables.size, at => "#{at + 1}")).signature()
}

// A `type` line.
pub data Declaration { child: Text, parents: List<Text>, note: Text = "" }
