// A kinship drill for a family reunion.
import widgets/tabs
import ./kinship/invented
import ./state/families
import ./views/drill_screen { DrillScreen }
import ./views/explore { Explore }

table Screen | title: Str {
  drill      | "Drill"
  explore    | "Look up"
}

var screen = Screen.drill
var pair = (invented.id("Rosa"), invented.id("Ben"))

view Page() {
  <header class="masthead">
    <h1>"Second Cousin " <em>"Once Removed"</em></h1>
    <tabs.Tabs
      id="screens"
      aria-label="Screens"
      items={Screen.all}
      selected={@screen}
      on.select={@screen = value}
    >
      view label(each) { {each.title} }
    </tabs.Tabs>
  </header>
  <main>
    <tabs.Panel id="screens">
      match @screen {
        :drill => <DrillScreen/>
        :explore => <Explore
          family={families.current}
          subject={@pair.0}
          other={@pair.1}
          on.ask={@pair = value}
        />
      }
    </tabs.Panel>
  </main>
}
