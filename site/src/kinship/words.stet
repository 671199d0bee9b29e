// Puts terms into English.
import json { Json }
import ./terms { Role, Term }

pub table Gender | pronoun: Str | parent: Str | child: Str | sibling: Str | aunt: Str    | niece: Str {
  female         | "she"        | "mother"    | "daughter" | "sister"     | "aunt"       | "niece"
  male           | "he"         | "father"    | "son"      | "brother"    | "uncle"      | "nephew"
  neutral        | "they"       | "parent"    | "child"    | "sibling"    | "aunt/uncle" | "niece/nephew"
}

pub Gender is Json

const ordinals: List<Text> = [
  "first", "second", "third", "fourth", "fifth", "sixth", "seventh", "eighth", "ninth", "tenth",
]

// The words for a subject of this gender, such as "half-sister" or "second cousin once removed".
pub fn for_term(term: Term, gender: Gender) -> Text {
  noun = for_role(term.role, gender)
  match (term.bond, term.role) {
    (:full, _) => noun
    (:half, :cousin(_, _)) => "half {noun}"
    (:half, _) => "half-{noun}"
    (:step, _) => if term.role.gap() <= 1 { "step{noun}" } else { "step-{noun}" }
    (:in_law, :ancestor(_) | :descendant(_) | :sibling) => "{noun}-in-law"
    (:in_law, _) => "{noun} by marriage"
  }
}

pub fn for_role(role: Role, gender: Gender) -> Text {
  match role {
    :partner => "partner"
    :ancestor(generations) => in_direct_line(generations, gender.parent)
    :descendant(generations) => in_direct_line(generations, gender.child)
    :sibling => gender.sibling
    :aunt(generations) => greats(generations - 1) + gender.aunt
    :niece(generations) => greats(generations - 1) + gender.niece
    :cousin(degree, 0) => "{ordinal(degree)} cousin"
    :cousin(degree, removed) => "{ordinal(degree)} cousin {times(removed)} removed"
  }
}

fn in_direct_line(generations: Int, noun: Str) -> Text {
  if generations == 1 { noun } else { "{greats(generations - 2)}grand{noun}" }
}

table greats(count: Int) -> Text {
  0    => ""
  1    => "great-"
  2    => "great-great-"
  else => "{count}× great-"
}

pub fn ordinal(number: Int) -> Text {
  if ordinals.get(number - 1) is some(word) { return word }
  suffix = match (number % 100, number % 10) {
    (11..=13, _) => "th"
    (_, 1) => "st"
    (_, 2) => "nd"
    (_, 3) => "rd"
    else => "th"
  }

  "{number}{suffix}"
}

pub table times(count: Int) -> Text {
  1    => "once"
  2    => "twice"
  3    => "three times"
  4    => "four times"
  else => "{count} times"
}

// Joins names as a sentence would, as in "Alma, Otto and Pearl".
pub fn listed(names: [Text]) -> Text {
  if names.size <= 1 { return names.join("") }
  "{names[..names.size - 1].join(", ")} and {names[names.size - 1]}"
}
