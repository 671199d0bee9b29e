// The drill's state: the session that's under way, and the progress that's saved in the browser.
import json { Json }
import storage
import ../drill/progress { Focus, Pair, Progress }
import ../drill/questions
import ../drill/session { Move, Session }
import ../kinship/invented
import ./families

data Scores is Json { invented: Progress = Progress {}, own: Progress = Progress {} }
data Settings is Json { hides_tree: Bool = false, is_about_me: Bool = false }

live scores = storage.slot("scores", Scores {})
live settings = storage.slot("settings", Settings {})

pub var current = Session(families.current, Random.below(1 << 48))

pub live score = if families.is_own { @scores.value.own } else { @scores.value.invented }
pub live spots = @score.spots.filter(spot => questions.can_practice(@current.family, spot.focus))
pub live hides_tree = @settings.value.hides_tree
pub live is_about_me = @settings.value.is_about_me

task follow_family {
  restart on families.current

  @current.change_family(families.current)
  if not families.is_own and @score.asked == 0 {
    @current.ask(Pair { subject: invented.id("Rosa"), other: invented.id("Ben") })
  } else {
    next()
  }
}

pub fn next() { @current.next(@spots, is_about_me: @is_about_me) }

pub fn practice(focus: Focus) {
  if @spots.first_where(spot => spot.focus == focus) is some(spot) { @current.practice(spot) }
}

pub fn play(move: Move) {
  outcome = @current.play(move) else return
  is_own = families.is_own
  @scores.change(saved => if is_own {
    saved.own.record(outcome)
  } else {
    saved.invented.record(outcome)
  })
}

pub fn set_hides_tree(is_on: Bool) { @settings.change(saved => saved.hides_tree = is_on) }

pub fn set_about_me(is_on: Bool) { @settings.change(saved => saved.is_about_me = is_on) }

pub fn forget_own_score() { @scores.change(saved => saved.own = Progress {}) }
