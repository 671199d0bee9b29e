// A kinship drill for a family reunion.
import widgets/tabs
import ./state/families
import ./state/lookup
import ./views/drill_screen { DrillScreen }
import ./views/everyone { Everyone }
import ./views/explore { Explore }

table Screen | title: Str {
  drill      | "Drill"
  explore    | "Look up"
  everyone   | "Who’s who"
}

var screen = Screen.drill

view Page() {
  <header class="masthead">
    <h1>"Second Cousin " <em>"Once Removed"</em></h1>
    <tabs.Tabs
      id="screens"
      aria-label="Screens"
      items={Screen.all}
      selected={@screen}
      on.select={@screen = value}
    >
      view label(each) { {each.title} }
    </tabs.Tabs>
  </header>
  <main>
    <tabs.Panel id="screens"><CurrentScreen/></tabs.Panel>
  </main>
}

view CurrentScreen() {
  (subject, other) = lookup.pair else return

  match @screen {
    :drill => <DrillScreen/>
    :explore => <Explore
      family={families.current}
      subject={subject}
      other={other}
      on.ask={lookup.ask(value.0, value.1)}
    />
    :everyone => <Everyone
      family={families.current}
      me={other}
      on.choose={lookup.ask(subject, value)}
      on.look_up={
        lookup.ask(value, other)
        @screen = :explore
      }
    />
  }
}
