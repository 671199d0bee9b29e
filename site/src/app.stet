// A kinship drill for a family reunion.
import widgets/dialog
import widgets/tabs
import widgets/toasts
import widgets/tooltips
import ./state/families
import ./state/lookup
import ./views/drill_screen { DrillScreen }
import ./views/editor { Editor }
import ./views/everyone { Everyone }
import ./views/explore { Explore }

table Screen | title: Str {
  drill      | "Drill"
  explore    | "Look up"
  everyone   | "Who’s who"
  editor     | "My family"
}

var screen = Screen.drill

view Page() {
  <header class="masthead">
    <h1>"Second Cousin " <em>"Once Removed"</em></h1>
    <tabs.Tabs
      id="screens"
      aria-label="Screens"
      items={Screen.all}
      selected={@screen}
      on.select={@screen = value}
    >
      view label(each) { {each.title} }
    </tabs.Tabs>
    if @screen != :editor { <FamilyChooser/> }
  </header>
  <main>
    <tabs.Panel id="screens"><CurrentScreen/></tabs.Panel>
  </main>
  <dialog.ConfirmDialog/>
  <toasts.ToastList/>
  <tooltips.Tooltips/>
}

view FamilyChooser() {
  if families.has_own {
    <div class="chooser segmented" role="group" aria-label="Family">
      <button aria-pressed={families.is_own} on.click={families.choose(true)}>"Mine"</button>
      <button aria-pressed={not families.is_own} on.click={families.choose(false)}>
        "Invented"
      </button>
    </div>
  } else {
    <p class="chooser">
      "This family is invented. "
      <button class="link" on.click={@screen = :editor}>"Enter your own"</button>
    </p>
  }
}

view CurrentScreen() {
  match @screen {
    :drill => <DrillScreen
      on.edit_family={@screen = :editor}
      on.choose_guests={@screen = :everyone}
    />
    :explore => <Explore
      family={families.current}
      subject={lookup.pair.0}
      other={lookup.pair.1}
      on.ask={lookup.ask(value.0, value.1)}
    />
    :everyone => <Everyone
      family={families.without_attendance}
      coming={Set.of(families.current.coming())}
      owner={lookup.pair.1}
      on.choose={lookup.ask(lookup.pair.0, value)}
      on.look_up={
        lookup.ask(value, lookup.pair.1)
        @screen = :explore
      }
    />
    :editor => <Editor/>
  }
}
