// Functions as the reference lists them.
import ../rules/function { Function, Parameter }
import ../session
import ./type_link { TypeLink }

pub view FunctionList(ids: [Int]) {
  <ul class="functions">
    for id in ids row_height 56 { <FunctionRow id={id}/> }
  </ul>
}

view FunctionRow(id: Int) {
  function = session.library.functions.get(id) else return

  <li class="function">
    <div>
      <Signature function={function}/>
      if not function.note.is_empty() { <p class="note">{function.note}</p> }
    </div>
  </li>
}

view Signature(function: Function) {
  <p class="signature">
    if function.is_method { <TypeLink name={function.needs[0].type_name}/> "." }
    <b>{function.name}</b>
    "("
    for at, need in function.listed_needs() key at {
      if at > 0 { ", " }
      <Labeled parameter={need}/>
    }
    for at, option in function.options key at {
      if at + function.listed_needs().size > 0 { ", " }
      <Labeled parameter={option} sign="?"/>
    }
    ")"
    if function.returns is some(made) { " → " <TypeLink name={made}/> }
  </p>
}

view Labeled(parameter: Parameter, sign: Str = "") {
  label = "{parameter.name}{sign}"

  if not label.is_empty() { "{label}: " }
  <TypeLink name={parameter.type_name}/>
}
