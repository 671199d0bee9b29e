// The terms that the answer form offers, a row of choices at a time.
import ../kinship/terms { Bond, Role, Term }
import ../kinship/ties { Tie }
import ../kinship/tree { Id, Tree }
import ../kinship/words { Gender }

pub data Choice { label: Text, term: Term }
pub data Row { title: Text, choices: List<Choice> }

const kinds: List<Role> = [
  :ancestor(1), :descendant(1), :sibling, :aunt(1), :niece(1), :cousin(1, 0), :partner,
]

// The rows for an answer that stands at `draft`. Each choice holds the answer that it would leave.
// They depend on how many generations the family has, and never on the question.
pub fn rows(draft: Term?, gender: Gender, generations: Int) -> List<Row> {
  first = Row { title: "Kind", choices: kinds.map(kind => kind_choice(kind, draft, gender)) }
  term = draft else return [first]
  found = [first] + number_rows(term, gender, max(generations - 1, 4)) + [bond_row(term)]
  found.filter(row => row.choices.size > 1)
}

fn kind_choice(kind: Role, draft: Term?, gender: Gender) -> Choice {
  label = if kind is :cousin(_, _) { "cousin" } else { words.for_role(kind, gender) }
  if draft is some(term) and term.role.is_like(kind) { return Choice { label, term } }
  Choice { label, term: Term { role: kind } }
}

fn number_rows(term: Term, gender: Gender, longest_climb: Int) -> List<Row> {
  counts = List.filled_by(longest_climb, i => i + 1)
  match term.role {
    :cousin(degree, removed) => [
      Row {
        title: "Degree",
        choices: counts.map(n => Choice {
          label: words.ordinal(n),
          term: Term { ..term, role: :cousin(n, removed) },
        }),
      },
      Row {
        title: "Removed",
        choices: counts.map(n => Choice {
          label: if n == 1 { "not" } else { words.times(n - 1) },
          term: Term { ..term, role: :cousin(degree, n - 1) },
        }),
      },
    ]
    :ancestor(_) => [generation_row(term, gender, counts.map(n => Role.ancestor(n)))]
    :descendant(_) => [generation_row(term, gender, counts.map(n => Role.descendant(n)))]
    :aunt(_) => [generation_row(term, gender, counts.map(n => Role.aunt(n)))]
    :niece(_) => [generation_row(term, gender, counts.map(n => Role.niece(n)))]
    :sibling | :partner => []
  }
}

fn generation_row(term: Term, gender: Gender, roles: [Role]) -> Row {
  choices =
    roles.map(role => Choice { label: words.for_role(role, gender), term: Term { ..term, role } })
  Row { title: "Generation", choices }
}

fn bond_row(term: Term) -> Row {
  Row {
    title: "Tie",
    choices: bonds_for(term.role)
      .map(bond => Choice { label: bond_label(bond), term: Term { ..term, bond } }),
  }
}

table bond_label(bond: Bond) -> Text {
  :full   => "plain"
  :half   => "half"
  :step   => "step"
  :in_law => "by marriage"
}

fn bonds_for(role: Role) -> List<Bond> {
  match role {
    :partner => [:full]
    :ancestor(_) | :descendant(_) => [:full, :step, :in_law]
    :sibling => [:full, :half, :step, :in_law]
    :aunt(_) | :niece(_) | :cousin(_, _) => [:full, :half, :in_law]
  }
}

pub proof fn the_true_bond_is_on_offer(tree: Tree, subject: Id, other: Id, tie: Tie) {
  claim if ties.is_tie(tree, subject, other, tie) {
    bonds_for(tie.term(tree).role).has(tie.term(tree).bond)
  }
}
