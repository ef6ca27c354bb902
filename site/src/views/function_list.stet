// Functions as the reference lists them.
import icons { Icon }
import ../actions
import ../browsing
import ../rules/function { Function, Parameter }
import ../rules/generic { Generic }
import ../rules/pattern { has_any }
import ../session
import ./type_link { TypeLink }

pub view FunctionList(ids: [Int]) {
  <ul class="functions">
    for id in ids row_height 56 { <FunctionRow id={id}/> }
  </ul>
}

// Generic functions as they're written. Only their uses can be followed.
pub view GenericList(generics: [Generic]) {
  <ul class="functions">
    for generic in generics key generic.signature() row_height 56 {
      <GenericRow generic={generic}/>
    }
  </ul>
}

view GenericRow(generic: Generic) {
  signature = generic.signature()
  count = session.library.functions.count(function => function.origin == signature)
  is_suggested = session.suggested.any(id => session.library.functions.get(id)?.origin == signature)

  <li class="function" class.suggested={is_suggested}>
    <div>
      <Signature function={generic.function} variables={generic.variables}/>
      <Note function={generic.function} is_suggested={is_suggested}/>
    </div>
    <p class="verdict">
      "Generic, with {if count == 0 { "no use" } else { count.with_noun("use", "uses") }}"
    </p>
  </li>
}

view FunctionRow(id: Int) {
  function = session.library.functions.get(id) else return
  lacking = session.tray.lacks(function)

  <li
    class="function"
    class.suggested={session.suggested.has(id)}
    class.possible={lacking.is_empty()}
  >
    <div>
      <Signature function={function}/>
      <Note function={function} is_suggested={session.suggested.has(id)}/>
    </div>
    if not lacking.is_empty() {
      <p class="verdict">"Needs {lacking.join(", ")}"</p>
    } else if function.returns is some(made) {
      <button
        class="small follow"
        aria-label="Follow {function.title()}"
        on.click={
          // The second half of a double click lands on the entry that the first half opened.
          if event.click_count > 1 { return }
          actions.follow(id)
          browsing.open(made)
        }
      >
        "Follow"<Icon name={icons.arrow_right}/>
      </button>
    } else {
      <p class="verdict">"Possible, but returns nothing"</p>
    }
  </li>
}

view Note(function: Function, is_suggested: Bool) {
  <p class="note">
    if is_suggested { <strong>"On the way to your goal. "</strong> }
    if function.is_built_in { "Built in." } else { {function.note} }
  </p>
}

view Signature(function: Function, variables: [Text] = []) {
  <p class="signature">
    if function.is_method() {
      <Type name={function.needs[0].type_name} variables={variables}/> "."
    }
    <b>{function.called()}</b>
    "{function.listed}("
    for at, need in function.listed_needs() key at {
      if at > 0 { ", " }
      <Labeled parameter={need} variables={variables}/>
    }
    for at, option in function.options key at {
      if at + function.listed_needs().size > 0 { ", " }
      <Labeled parameter={option} variables={variables} sign="?"/>
    }
    ")"
    if function.returns is some(made) { " → " <Type name={made} variables={variables}/> }
  </p>
}

view Labeled(parameter: Parameter, variables: [Text], sign: Str = "") {
  label = "{parameter.name}{sign}"

  if not label.is_empty() { "{label}: " }
  <Type name={parameter.type_name} variables={variables}/>
}

// A type with a variable has no entry to link to.
view Type(name: Str, variables: [Text]) {
  if has_any(name, variables) { <i>{name}</i> } else { <TypeLink name={name}/> }
}
