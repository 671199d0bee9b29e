// A kinship drill for a family reunion.
import ./kinship/invented
import ./views/explore { Explore }

var pair = (invented.id("Rosa"), invented.id("Ben"))

view Page() {
  <header class="masthead">
    <h1>"Second Cousin " <em>"Once Removed"</em></h1>
  </header>
  <main>
    <Explore family={invented.lindqvists} subject={@pair.0} other={@pair.1} on.ask={@pair = value}/>
  </main>
}
