// The lines of a listing that may have variables.
import ./function { Function }
import ./pattern { Pattern }
import ./scope { Scope }

pub data Generic {
  function: Function,
  // In the order that its needs first have them.
  variables: List<Text>,
  // Its result without any Future that `async` adds, which is what its uses go by.
  written_result: Text?,
}

// The function with a type for each variable.
pub fn Generic.filled(self, types: [Text]) -> Function {
  @function.with_types(name => Pattern(name, @variables).filled(types))
}

// A use is read as if it were written out, so an undeclared Unit is no result.
pub fn Generic.use(self, types: [Text], scope: Scope) -> Function {
  // A variable stands for the same type in every need, and in the result.
  claim result.needs.size == @function.needs.size and every slot, need in @function.needs {
    result.needs[slot].type_name == Pattern(need.type_name, @variables).filled(types)
  }

  claim if result.returns is some(made) {
    @function.returns is some(it) and made == Pattern(it, @variables).filled(types)
  }

  var function = @filled(types)
  if function.returns is some(made) and scope.is_undeclared_unit(made) { function.returns = none }
  function
}

// The signature with the variables numbered, so that it stays the same when one is renamed. No
// type's name has a "#".
pub fn Generic.signature(self) -> Text {
  @filled(List.filled_by(@variables.size, at => "#{at + 1}")).signature()
}

// A `type` line. Its variables, if it has any, are all inside the child's brackets.
pub data Declaration {
  child: Text,
  parents: List<Text>,
  note: Text = "",
  variables: List<Text> = [],
}

// The line with a type for each variable.
pub fn Declaration.filled(self, types: [Text]) -> Declaration {
  Declaration {
    child: Pattern(@child, @variables).filled(types),
    parents: @parents.map(parent => Pattern(parent, @variables).filled(types)),
    note: @note,
  }
}

// What a line says about the library.
pub type Statement = function(Function) | generic(Generic) | declaration(Declaration)

// A listing's statements, by their lines.
pub type Statements = Map<Size, Statement>

pub fn Statement.types(self) -> List<Text> {
  match self {
    :function(function) => function.types()
    :generic(generic) => generic.function.types()
    :declaration(declaration) => [declaration.child] + declaration.parents
  }
}

// A `type` line has none, so it may be repeated.
pub fn Statement.signature(self) -> Text? {
  match self {
    :function(function) => function.signature()
    :generic(generic) => generic.signature()
    :declaration(_) => none
  }
}

pub fn Statement.variables(self) -> [Text] {
  match self {
    :function(_) => []
    :generic(generic) => generic.variables
    :declaration(declaration) => declaration.variables
  }
}
