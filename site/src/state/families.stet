// The person's own family, which is saved in the browser, and which family the page is about.
import storage
import extra/undo
import ../kinship/family { Family }
import ../kinship/invented

var history = undo.History<Family>.new(max_steps: 100)

// Undo would erase another tab's work, so that tab's changes end the history.
live saved = storage.slot("family", Family(), on.outside_change: @history.clear())
live prefers_own = storage.slot("prefers-own", false)

pub live own = @saved.value
pub live has_own = not @own.people.is_empty()
pub live is_own = @prefers_own.value and @has_own
pub live current = if @is_own { @own } else { invented.lindqvists }

// The same family with no marks of who isn't coming. What follows this is neither reset nor traced
// again when someone is marked.
pub live without_attendance = @current.with_everyone_coming()

pub live can_undo = @history.can_undo()
pub live can_redo = @history.can_redo()

pub fn choose(wants_own: Bool) { @prefers_own.set(wants_own) }

// Changes the person's own family as one step for Undo, and makes the page about that family.
pub fn change<E>(make_change: fn(edit Family) fails E) fails E {
  var changed = copy @own
  @history.change(edit changed, make_change)
  @saved.set(changed)
  choose(true)
}

pub fn step_back() {
  var earlier = copy @own
  if @history.undo(edit earlier) { restore(earlier) }
}

pub fn step_forward() {
  var later = copy @own
  if @history.redo(edit later) { restore(later) }
}

fn restore(version: Family) {
  var restored = copy @own
  restored.restore(version)
  @saved.set(restored)
}
