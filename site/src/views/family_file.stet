// Buttons that save the family as a file, open one, or start again.
import browser
import icons { Icon }
import uploads
import widgets/dialog
import widgets/toasts
import ../kinship/family { Family }
import ../kinship/roster
import ../state/families
import ../state/sitting

pub view FileButtons() {
  <uploads.FileButton
    class="ghost"
    accept=".json,application/json"
    multiple={false}
    on.files={for file in value { open(file) }}
  >
    <Icon name={icons.folder_open}/>
    "Open"
  </uploads.FileButton>
  if families.has_own {
    <button class="ghost" on.click={save()}><Icon name={icons.download}/>"Save"</button>
    <button class="ghost" on.click={await replace_with(Family(), "Start over?", "Clear my family")}>
      "Start over"
    </button>
  }
}

fn save() {
  Files.download(File([roster.write(families.own)], "family.json"))
}

action open(file: File) {
  queue if running

  text = (await Files.read_text(file)) else ""
  opened = roster.read(text) catch problem {
    toasts.show("That file wasn’t opened. {problem.reason}", kind: :error, duration: 12s)
    return
  }

  await replace_with(opened, "Replace your family with this one?", "Replace it")
}

// What was learned of one family says nothing about the next, so the score goes too.
fn replace_with(other: Family, question: Str, accept: Str) {
  if families.has_own {
    detail = "Its score, its practice list and its roll call standings will be cleared too."
    if not await dialog.confirm(question, detail, accept, is_destructive: true) { return }
  }

  families.change(own => own = roster.renumbered(other, own))
  sitting.forget_own_score()
}
