// Functions as the reference lists them.
import icons { Icon }
import ../browsing
import ../rules/function { Function, Parameter }
import ../session
import ./type_link { TypeLink }

pub view FunctionList(ids: [Int]) {
  <ul class="functions">
    for id in ids row_height 56 { <FunctionRow id={id}/> }
  </ul>
}

view FunctionRow(id: Int) {
  function = session.library.functions.get(id) else return
  lacking = session.tray.lacks(function)

  <li
    class="function"
    class.suggested={session.suggested.has(id)}
    class.possible={lacking.is_empty()}
  >
    <div>
      <Signature function={function}/>
      <p class="note">
        if session.suggested.has(id) { <strong>"On the way to your goal. "</strong> }
        {function.note}
      </p>
    </div>
    if not lacking.is_empty() {
      <p class="verdict">"Needs {lacking.join(", ")}"</p>
    } else if function.returns is some(made) {
      <button
        class="small follow"
        aria-label="Follow {function.title()}"
        on.click={
          // The second half of a double click lands on the entry that the first half opened.
          if event.click_count > 1 { return }
          session.follow(id)
          browsing.open(made)
        }
      >
        "Follow"<Icon name={icons.arrow_right}/>
      </button>
    } else {
      <p class="verdict">"Possible, but returns nothing"</p>
    }
  </li>
}

view Signature(function: Function) {
  <p class="signature">
    if function.is_method { <TypeLink name={function.needs[0].type_name}/> "." }
    <b>{function.name}</b>
    "("
    for at, need in function.listed_needs() key at {
      if at > 0 { ", " }
      <Labeled parameter={need}/>
    }
    for at, option in function.options key at {
      if at + function.listed_needs().size > 0 { ", " }
      <Labeled parameter={option} sign="?"/>
    }
    ")"
    if function.returns is some(made) { " → " <TypeLink name={made}/> }
  </p>
}

view Labeled(parameter: Parameter, sign: Str = "") {
  label = "{parameter.name}{sign}"

  if not label.is_empty() { "{label}: " }
  <TypeLink name={parameter.type_name}/>
}
