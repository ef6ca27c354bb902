import ../rules/script { expression }
import ../rules/tray { Tray }
import ./type_link { TypeLink }

// A thing's name and type, the call that makes it, and any subtype that the call relies on.
pub view ThingSummary(tray: Tray, names: [Text], at: Int) {
  thing = tray.things.get(at) else return

  <p class="variable">"{names[at]}: "<TypeLink name={thing.type_name}/></p>

  call = thing.call else return

  <p class="call">{expression(tray, names, call)}</p>
  if tray.library.functions[call.function].is_built_in {
    <small class="built-in">"Built in"</small>
  }
  for slot, need in tray.library.functions[call.function].needs key slot {
    passed = tray.things[call.arguments[slot]].type_name
    if passed != need.type_name {
      <small class="stand-in">"{passed} stands in for {need.type_name}"</small>
    }
  }
}
