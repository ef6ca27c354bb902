// What one line says of a function, and the statement that this makes in its listing.
import ../rules/built_ins { is_promise }
import ../rules/function { Function }
import ../rules/generic { Generic, Statement }
import ../rules/scope { Scope }
import ./owner { Owner }
import ./variables { function_variables }

pub data FunctionLine {
  // It has no receiver yet, and its result is just what follows its parameters.
  function: Function,
  owner: Owner? = none,
  is_async: Bool = false,
}

// The function before `async` has had its effect.
pub fn FunctionLine.as_written(take self, scope: Scope) -> Function {
  var function = take @function
  if @owner is some(owner) { _ = owner.settle(edit function, scope.written, []) }
  if function.returns is some(made) and scope.is_undeclared_unit(made) { function.returns = none }

  // A constructor gives its own type, unless its line has another result.
  if function.kind == :constructor and function.returns is none { function.returns = function.name }
  function
}

// A line's variables and uses go by its result as it's written, so the Future goes on last.
pub fn FunctionLine.into_statement(take self, scope: Scope) -> Statement {
  is_async = @is_async
  var function = @as_written(scope)
  future = if is_async { future_of(function.returns) } else { none }
  variables = function_variables(function, future, scope)
  if variables.is_empty() { return :function(giving(function, future)) }

  written_result = copy function.returns
  :generic(Generic { function: giving(function, future), variables, written_result })
}

// The Future that `async` adds, unless there's no result or it's a promise already.
fn future_of(returns: read Text?) -> Text? {
  made = try returns
  if is_promise(made) { none } else { "Future<{made}>" }
}

fn giving(take function: Function, take future: Text?) -> Function {
  if future is not none { function.returns = future }
  function
}
