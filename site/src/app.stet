import ./views/reference { Reference }
import ./views/type_index { TypeIndex }

view Page() {
  <div class="page">
    <header class="masthead"><h1>"From This Type to That"</h1></header>
    <main class="desk">
      <div class="book"><TypeIndex/><Reference/></div>
    </main>
  </div>
}
