// A kinship drill for a family reunion.
import ./kinship/invented
import ./views/tree_chart { TreeChart }

view Page() {
  <header class="masthead">
    <h1>"Second Cousin " <em>"Once Removed"</em></h1>
  </header>
  <main>
    <div class="screen">
      <section class="panel"></section>
      <section class="stage"><TreeChart family={invented.lindqvists}/></section>
    </div>
  </main>
}
