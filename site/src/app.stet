import widgets/tooltips
import ./views/masthead { Masthead }
import ./views/question_bar { QuestionBar }
import ./views/reference { Reference }
import ./views/route_map { RouteMap }
import ./views/suggestion { Suggestion }
import ./views/tray_panel { TrayPanel }
import ./views/type_index { TypeIndex }

view Page() {
  <div class="page">
    <Masthead/>
    <main class="workbench">
      <div class="asking"><QuestionBar/><RouteMap/></div>
      <div class="side-panel"><TrayPanel/><Suggestion/></div>
      <div class="book"><TypeIndex/><Reference/></div>
    </main>
    <tooltips.Tooltips/>
  </div>
}
