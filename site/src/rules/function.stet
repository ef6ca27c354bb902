// A function, as its signature describes it.
import ./built_ins { is_promise }
import ./pattern { contents }

// `name` is empty if the signature gave only a type.
pub data Parameter { name: Text = "", type_name: Text }

// A method's receiver is the first of its needs. A constructor's name is the type after its `new`.
pub type Kind = plain | method | constructor

pub data Function {
  name: Text,
  kind: Kind = :plain,
  // The variables that follow the name, with their brackets, as in "<K, V>".
  listed: Text = "",
  // The module that the name begins with, unless the line says `static`. It may yet prove to be
  // the receiver's type.
  module: Text? = none,
  needs: List<Parameter> = [],
  // Optional parameters are shown in the reference, but a call leaves them out.
  options: List<Parameter> = [],
  returns: Text? = none,
  // Whether the result is in a Future only because the line says `async`.
  is_future_implied: Bool = false,
  note: Text = "",
  // For a use, the signature of its generic function.
  origin: Text? = none,
  is_built_in: Bool = false,
} where kind != :method or needs.size > 0

pub fn Function.is_method(self) -> Bool { @kind == :method }

// The name as a call has it, as in "resize" or "new Canvas".
pub fn Function.called(self) -> Text {
  if @kind == :constructor { "new {@name}" } else { @name }
}

// The name with its receiver's type, as in "Image.resize".
pub fn Function.title(self) -> Text {
  if @is_method() { "{@needs[0].type_name}.{@name}" } else { @called() }
}

// Takes its module, if it has one, for its receiver's type.
pub fn Function.make_method(edit self) {
  type_name = @module.take() else return
  @name = Text(@name[type_name.size + 1..])
  @needs.insert(0, Parameter { type_name })
  @kind = :method
}

// The function once it's marked `async`.
pub fn Function.as_async(self) -> Function {
  made = @returns else return self
  if is_promise(made) { return self }
  Function { ..self, returns: "Future<{made}>", is_future_implied: true }
}

// The function with its result as its line has it, which is what decides its variables and uses.
pub fn Function.as_written(self) -> Function {
  if not @is_future_implied { return self }
  Function { ..self, returns: @returns.map(made => contents(made)[0]), is_future_implied: false }
}

// The needs that are written between the parentheses.
pub fn Function.listed_needs(self) -> [Parameter] {
  if @is_method() { @needs[1..] } else { @needs[..] }
}

// The types that it needs, and its result.
pub fn Function.main_types(self) -> List<Text> {
  var names = @needs.map(need => need.type_name)
  if @returns is some(made) { names.push(made) }
  names
}

// Every type on its line, including the one in a constructor's name.
pub fn Function.types(self) -> List<Text> {
  var names = @main_types() + @options.map(option => option.type_name)
  if @kind == :constructor { names.push(@name) }
  names
}

// The same function with each of those types changed, and no variables listed.
pub fn Function.with_types(self, changed: fn(Str) -> Text) -> Function {
  Function {
    ..self,
    name: if @kind == :constructor { changed(@name) } else { @name },
    listed: "",
    needs: @needs.map(need => Parameter { ..need, type_name: changed(need.type_name) }),
    options: @options.map(option => Parameter { ..option, type_name: changed(option.type_name) }),
    returns: @returns.map(made => changed(made)),
  }
}

// Tells a function from its overloads, and stays the same when a note or a parameter's name is
// edited. Saved calls refer to their functions by this.
pub fn Function.signature(self) -> Text {
  call = "{@title()}({@listed_needs().map(need => need.type_name).join(", ")})"
  if @returns is some(made) { "{call} -> {made}" } else { call }
}
