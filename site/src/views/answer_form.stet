// Builds an answer from a few rows of choices.
import ../chart/generations
import ../drill/answers
import ../kinship/family { Family }
import ../kinship/terms { Term }
import ../kinship/tree { Id }
import ../kinship/words

pub view AnswerForm(family: Family, subject: Id, other: Id, give_up: Str, on.answer: Term?) {
  var draft: Term? = none
  live gender = family.person(subject).gender
  live depth = generations.of(family.tree, family.ids()).map(rows => rows.size).max() else 0

  for row in answers.rows(@draft, @gender, @depth) key row.title {
    <div class="choices" role="group" aria-label={row.title}>
      if row.title != "Kind" { <span aria-hidden="true">{row.title}</span> }
      <div class="chips">
        for i, choice in row.choices key i {
          <button aria-pressed={@draft == choice.term} on.click={@draft = choice.term}>
            {choice.label}
          </button>
        }
      </div>
    </div>
  }
  if @draft is none {
    <small class="muted">
      "Pick the kind first. Grands, greats, halves and in-laws come next."
    </small>
  }
  <p class="draft" aria-live="polite">
    "{family.name(subject)} is {family.name(other)}’s "
    <strong>
      if @draft is some(term) { {words.for_term(term, @gender)} } else { "…" }
    </strong>
  </p>
  <div class="row">
    <button class="primary" disabled={@draft is none} on.click={on.answer(@draft)}>"Check"</button>
    <button on.click={on.answer(none)}>{give_up}</button>
  </div>
}
