// A function, as its signature describes it.

// `name` is empty if the signature gave only a type.
pub data Parameter { name: Text = "", type_name: Text }

// A method's receiver is the first of its needs. A constructor's name is the type after its `new`.
pub type Kind = plain | method | constructor

pub data Function {
  name: Text,
  kind: Kind = :plain,
  // The variables that follow the name, with their brackets, as in "<K, V>".
  listed: Text = "",
  needs: List<Parameter> = [],
  // Optional parameters are shown in the reference, but a call leaves them out.
  options: List<Parameter> = [],
  returns: Text? = none,
  note: Text = "",
  // For a use, the signature of its generic function.
  origin: Text? = none,
  is_built_in: Bool = false,
} where kind != :method or needs.size > 0

pub fn Function.is_method(self) -> Bool { @kind == :method }

// The name as a call has it, as in "resize" or "new Canvas".
pub fn Function.called(self) -> Text {
  if @kind == :constructor { "new {@name}" } else { @name }
}

// The name with its receiver's type, as in "Image.resize".
pub fn Function.title(self) -> Text {
  if @is_method() { "{@needs[0].type_name}.{@name}" } else { @called() }
}

// The needs that are written between the parentheses.
pub fn Function.listed_needs(self) -> [Parameter] {
  if @is_method() { @needs[1..] } else { @needs[..] }
}

// The types that it needs, and its result.
pub fn Function.main_types(self) -> List<Text> {
  var names = @needs.map(need => need.type_name)
  if @returns is some(made) { names.push(made) }
  names
}

// Every type on its line, including the one in a constructor's name.
pub fn Function.types(self) -> List<Text> {
  var names = @main_types() + @options.map(option => option.type_name)
  if @kind == :constructor { names.push(@name) }
  names
}

// The same function with each of those types changed, and no variables listed.
pub fn Function.with_types(self, changed: fn(Str) -> Text) -> Function {
  Function {
    ..self,
    name: if @kind == :constructor { changed(@name) } else { @name },
    listed: "",
    needs: @needs.map(need => Parameter { ..need, type_name: changed(need.type_name) }),
    options: @options.map(option => Parameter { ..option, type_name: changed(option.type_name) }),
    returns: @returns.map(made => changed(made)),
  }
}

// Tells a function from its overloads, and stays the same when a note or a parameter's name is
// edited. Saved calls refer to their functions by this.
pub fn Function.signature(self) -> Text {
  call = "{@title()}({@listed_needs().map(need => need.type_name).join(", ")})"
  if @returns is some(made) { "{call} -> {made}" } else { call }
}
