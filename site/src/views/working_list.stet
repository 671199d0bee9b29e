// The working for a tie, and what it comes to in reverse.
import ../kinship/family { Family }
import ../kinship/ties { Tie }
import ../kinship/working

pub view WorkingList(family: Family, tie: Tie) {
  <dl class="working">
    for i, step in working.steps(family, tie) key i {
      <dt>{step.title}</dt>
      <dd>{step.text}</dd>
    }
    <dt>"In reverse"</dt>
    <dd class="reverse">{working.sentence(family, tie.reversed())}</dd>
  </dl>
}
