// The drill's state: the session that's under way, and the progress that's saved in the browser.
import json { Json }
import storage
import ../drill/guests
import ../drill/progress { Focus, Pair, Progress }
import ../drill/questions
import ../drill/roll { Roll }
import ../drill/session { Move, Session }
import ../drill/turns { opening_turn }
import ../kinship/invented
import ../kinship/tree { Id }
import ./families

data Scores is Json { invented: Progress = Progress {}, own: Progress = Progress {} }

// `shuffle` orders the guests who have had no roll call answer, and is saved so that a reload keeps
// it.
data Settings { hides_tree: Bool = false, is_calling_roll: Bool = false, shuffle: Int = 0 }

// The roll call took the place of a switch for asking just about "me". It's saved under that one's
// name, so that older settings still open.
Settings is Json { is_calling_roll as "is_about_me" }

live scores = storage.slot("scores", Scores {})
live settings = storage.slot("settings", Settings {})

pub var current = Session(families.current, Random.below(1 << 48), due: opening_turn)

pub live score = if families.is_own { @scores.value.own } else { @scores.value.invented }
pub live spots = @score.spots.filter(spot => questions.can_practice(@current.family, spot.focus))
pub live hides_tree = @settings.value.hides_tree
pub live is_calling_roll = @settings.value.is_calling_roll
pub live guest_list = guests.of(families.current)
pub live my_roll = if families.current.me is some(me) { @score.roll_of(me) } else { Roll() }

task follow_family {
  restart on families.current, families.is_own

  @current.change_family(families.current)
  if not families.is_own and @score.asked == 0 and not @is_calling_roll {
    @current.ask(Pair { subject: invented.id("Rosa"), other: invented.id("Ben") })
  } else {
    next()
  }
}

pub fn next() { @current.next(@spots, called: called()) }

fn called() -> Id? {
  if @is_calling_roll { @my_roll.due(@guest_list.guests, @settings.value.shuffle) } else { none }
}

pub fn practice(focus: Focus) {
  if @spots.first_where(spot => spot.focus == focus) is some(spot) { @current.practice(spot) }
}

// A standing changes at the first answer, and the score only when the question ends.
pub fn play(move: Move) {
  reply = @current.reply(move)
  outcome = @current.play(move)
  if reply is none and outcome is none { return }
  is_own = families.is_own
  @scores.change(saved => {
    edit progress = saved.of(is_own)
    if reply is some(heard) { progress.hear(heard) }
    if outcome is some(ended) { progress.record(ended) }
  })
}

fn Scores.of(self, is_own: Bool) -> edit Progress {
  if is_own { @own } else { @invented }
}

pub fn set_hides_tree(is_on: Bool) { @settings.change(saved => saved.hides_tree = is_on) }

pub fn set_calling_roll(is_on: Bool) {
  shuffle = Random.below(1 << 48)
  @settings.change(saved => saved = Settings { ..saved, is_calling_roll: is_on, shuffle })
  @current.interrupt(called())
}

// The roll call goes on with whoever is due now, which the question on screen may not be.
pub fn start_roll_again() {
  me = families.current.me else return
  is_own = families.is_own
  @scores.change(saved => saved.of(is_own).start_roll_again(me))
  if @is_calling_roll { @current.interrupt(called()) }
}

pub fn forget_own_score() { @scores.change(saved => saved.own = Progress {}) }
