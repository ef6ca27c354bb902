// The name before a function's last dot, which is either its receiver's type or a module.
import unicode
import ../rules/function { Function, Parameter }
import ./words { Unreadable, is_name, is_path, read_type }

// In Image.resize, `name` is Image and `member` is resize.
pub type Owner {
  pub readonly name: Text,
  member: Text,
  looks_like_type: Bool,
  lists_self: Bool = false,
}

// Makes the function a method if its owner is a type, and returns whether it did. Spelling can't
// tell the type in str.encode from the module in os.getcwd, but the listing's `written` types can.
pub fn Owner.settle(self, edit function: Function, written: Set<Text>, variables: [Text]) -> Bool {
  is_written = written.has(@name) and not variables.has(@name)
  if not @is_surely_type() and not is_written { return false }

  function.name = @member
  function.needs.insert(0, Parameter { type_name: @name })
  function.kind = :method
  true
}

// Whether its own line is enough to tell.
pub fn Owner.is_surely_type(self) -> Bool { @looks_like_type or @lists_self }

// Notes that its line has `self` or `this` among its parameters.
pub fn Owner.list_self(edit self) {
  if not @looks_like_type { _ = read_type(@name) }  // Self is no type here either.
  @lists_self = true
}

// Returns none for a name such as open or fs::File::open, and fails if it's no function's name.
pub fn owner_in(path: Str) -> Owner? {
  (before, after) = path.cut_last('.')
  member = after else ""
  if is_name(member) and looks_like_type(before) {
    return Owner { name: read_type(before), member, looks_like_type: true }
  }

  if not is_path(path) {
    fail Unreadable { reason: "“{path}” isn't a function's name." }
  }

  if not is_name(member) { return none }
  Owner { name: before, member, looks_like_type: false }
}

// A small first letter suggests a module, as in os.open, and not a type, as in fs::File.read. An
// alphabet with no capitals can't show that, so there a module's function has to say "static".
fn looks_like_type(name: Str) -> Bool {
  if name.ends_with(">") or name.ends_with("]") or name.ends_with("?") { return true }
  (_, last_part) = unicode.split_suffix_where(name, letter => letter is not '.' | ':')
  for letter in last_part.chars {
    if letter is not '_' | '$' { return not unicode.is_lower(letter) }
  }

  false
}
