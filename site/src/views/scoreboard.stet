// The score so far, and the weak spots that are still to mend.
import icons { Icon }
import ../drill/advice
import ../drill/progress { Spot, streak_to_mend }
import ../kinship/family { Family }
import ../state/sitting

pub view Scoreboard(family: Family) {
  <section class="panel scoreboard" aria-label="Progress">
    <dl>
      <div><dt>"right"</dt><dd>"{sitting.score.right} of {sitting.score.asked}"</dd></div>
      <div><dt>"in a row"</dt><dd>"{sitting.score.streak}"</dd></div>
      <div><dt>"mended"</dt><dd>"{sitting.score.mended}"</dd></div>
    </dl>
    if sitting.spots.is_empty() {
      <p class="muted">
        "Get one wrong, and we’ll find out if it was a forgotten link or the counting. What needs practice is listed here."
      </p>
    } else {
      <ul aria-label="To practice" tabindex="-1">
        for spot in sitting.spots key spot.focus { <SpotRow family={family} spot={spot}/> }
      </ul>
    }
  </section>
}

view SpotRow(family: Family, spot: Spot) {
  label = advice.label(family, spot, sitting.current.hop())

  <li>
    <Icon name={if spot.focus is :link(_) { icons.link } else { icons.network }}/>
    <span class="spot">{label}</span>
    <span class="pips" role="img" aria-label="{spot.streak} of {streak_to_mend} right">
      for i in 0..streak_to_mend { <i class.won={i < spot.streak}></i> }
    </span>
    <button class="small" aria-label="Practice: {label}" on.click={sitting.practice(spot.focus)}>
      "Practice"
    </button>
  </li>
}
