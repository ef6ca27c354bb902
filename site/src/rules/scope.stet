// What a whole listing makes of a name, and the one place that says what "no result" is.

// Unit is no result in some languages, and an ordinary type in a library about measuring.
pub const unit = "Unit"

pub data Scope {
  // Which of Unit and the capital letters are types, because a `type` line names them.
  declared: Set<Text> = Set(),
  // The types that some line has with no variable. It's empty until every line has been read.
  written: Set<Text> = Set(),
}

// These are no result in any listing, even one that has such a type.
pub fn is_nothing(name: Str) -> Bool { name is "void" | "None" | "()" }

// Unit is no result either, unless it's declared.
pub fn Scope.is_undeclared_unit(self, name: Str) -> Bool {
  name == unit and not @declared.has(unit)
}

// Whether a variable may stand for this type.
pub fn Scope.may_fill(self, name: Str) -> Bool { @written.has(name) and not is_nothing(name) }
