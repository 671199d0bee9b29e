// How an exercise ended, and what to do next.
import icons { Icon }
import ../drill/advice
import ../drill/progress { Focus }
import ../drill/round { Round }
import ../kinship/family { Family }
import ../kinship/words
import ../kinship/working
import ../state/sitting

pub view RightVerdict(family: Family, played: Round) {
  <h2 class="cheer">"That’s right!"</h2>
  <Answer family={family} played={played}/>
  <NextButtons/>
}

pub view TracedVerdict(family: Family, played: Round) {
  <h2>{advice.headline(played)}</h2>
  <Answer family={family} played={played}/>
  <Finding is_good={played.forgotten.is_empty()}>
    <b>"The links. "</b>
    if played.forgotten.is_empty() {
      "You knew every one."
    } else {
      "To remember: {played.forgotten.map(hop => working.fact(family, hop)).join(" ")}"
    }
  </Finding>
  <Finding is_good={played.miscount is none}>
    <b>"The counting. "</b>
    if played.miscount is some(miscount) {
      {advice.on_miscount(family, played.tie, miscount)}
    } else {
      "You got it right with the lines in view."
    }
  </Finding>
  <NextButtons/>
}

view Answer(family: Family, played: Round) {
  shown = family.word_for(played.tie)
  others = family.words_for(played.subject, played.other).filter(word => word != shown)

  <p class="answer" role="status">{working.sentence(family, played.tie)}</p>
  if not others.is_empty() {
    <p class="also">
      "They’re related in more than one way, so {words.listed(others.map(word => "“{word}”"))} would be right too."
    </p>
  }
}

pub view Finding(is_good: Bool, children: view()) {
  <div class="finding" class.good={is_good} role="status">
    <Icon name={if is_good { icons.circle_check } else { icons.circle_alert }}/>
    <p>children()</p>
  </div>
}

// Offers to practice what just went wrong, or else to go on with what was being practiced.
pub view NextButtons() {
  outcome = sitting.current.outcome() else return
  purpose = sitting.current.focus
  wanted = outcome.faults.first() else purpose
  open = wanted.map(focus => sitting.spots.any(spot => spot.focus == focus)) else false

  if outcome.is_right and purpose is some(focus) {
    noun = if focus is :link(_) { "link" } else { "shape" }
    if outcome.practiced is none {
      <Finding is_good={false}>
        "To mend this {noun}, name another way that they’re related."
      </Finding>
    } else if not open {
      <Finding is_good={true}>"That makes three, so this {noun} is mended."</Finding>
    }
  }
  <div class="row">
    if open and wanted is some(focus) {
      <button class="primary" autofocus on.click={sitting.practice(focus)}>
        if purpose == focus { "Keep practicing" } else { {invitation(focus)} }
      </button>
    }
    <button class.primary={not open} autofocus={not open} on.click={sitting.next()}>
      "Next question"
    </button>
  </div>
}

table invitation(focus: Focus) -> Str {
  :link(_)  => "Practice that link"
  :shape(_) => "Practice this shape"
}
