// Says what went wrong, and what to do about it.
import ../kinship/family { Family }
import ../kinship/terms { Role, Term }
import ../kinship/ties { Tie }
import ../kinship/trace { Hop }
import ../kinship/words
import ./progress { Pair, Spot }
import ./round { Miscount, Round }

// The heading for a round that has been traced.
pub fn headline(played: Round) -> Text {
  links = if played.forgotten.size == 1 { "One link" } else { "{played.forgotten.size} links" }
  match (played.forgotten.is_empty(), played.miscount) {
    (true, none) => "You had every step"
    (true, some(:stuck)) => "You know the links. Now for the counting"
    (true, some(:wrong(_, slip))) => slip.title
    (false, none) => "{links} slipped your mind"
    (false, some(_)) => "{links} slipped, and so did the counting"
  }
}

pub fn on_miscount(family: Family, tie: Tie, miscount: Miscount) -> Text {
  :wrong(given, slip) = miscount else return on_kind(family, tie)
  said = words.for_term(given, family.person(tie.subject.person).gender)
  remedy = match slip {
    :mixed_up => "That mixes up two counts. The degree says how far up the shared ancestors are. “Removed” says how many generations apart the two people are."
    :degree => on_degree(tie, given.role)
    :removed => "The degree is right. “Removed” is just the difference between the two climbs."
    :both_counts => "The degree is the shorter climb less one, and “removed” is the difference between the climbs."
    :direction => "That’s the word for {family.name(tie.other.person)}’s end of it, and the question was about {family.name(tie.subject.person)}."
    :direction_and_bond => "That counts from {family.name(tie.other.person)}’s end, and the question was about {family.name(tie.subject.person)}. {on_bond(tie.term(family.tree))}"
    :generations => "It’s the right kind of word, but they’re {tie.term(family.tree).role.gap().with_noun("generation", "generations")} apart."
    :kind => on_kind(family, tie)
    :bond => on_bond(tie.term(family.tree))
  }

  "You said “{said}”. {remedy}"
}

fn on_kind(family: Family, tie: Tie) -> Text {
  if tie.term(family.tree).role == :partner {
    return "There’s nothing to climb here, since they’re a couple."
  }

  "Go by the shorter climb: no steps makes a direct line, one makes a sibling, aunt, uncle, niece or nephew, and two or more make cousins."
}

fn on_degree(tie: Tie, given: Role) -> Text {
  (counted, _) = given.climbs()
  if counted == tie.longer().steps() {
    return "That goes by the longer climb, but the degree comes from the shorter."
  }

  if counted == tie.shorter().steps() + 1 {
    return "That’s the number of steps, but the degree is one less: first cousins are two steps down."
  }

  "The degree is the shorter climb, less one."
}

fn on_bond(truth: Term) -> Text {
  match truth.bond {
    :full => "This one needs no “half”, “step” or “by marriage”."
    :half => "The two lines share one parent and not both, which makes it “half”."
    :step => "It goes through the partner of a parent or other ancestor, which makes it “step”."
    :in_law => "It goes through a couple on the way up, which makes it an in-law, or “by marriage”."
  }
}

// Such as "Rosa's parent". It doesn't say "mother", which would rule out some of the choices.
pub fn sought(family: Family, hop: Hop) -> Text { "{family.name(hop.from)}’s {hop.way.name}" }

// The same for the link that a climb has come to. It asks for a second parent of the same person
// only to settle a "half" or a "step".
pub fn sought_in_climb(family: Family, hop: Hop, climbed: [Hop]) -> Text {
  is_repeat = climbed.any(earlier => earlier.from == hop.from and earlier.way == hop.way)
  if is_repeat { "{family.name(hop.from)}’s other {hop.way.name}" } else { sought(family, hop) }
}

// A short name for a weak spot. It's on screen during practice, so it mustn't give away the link
// that's being `asked` for.
pub fn label(family: Family, spot: Spot, asked: Hop?) -> Text {
  Pair { subject, other } = spot.origin
  match spot.focus {
    :link(hop) => sought(family, if asked == hop.reversed() { hop.reversed() } else { hop })
    :shape(_) if family.has(subject) and family.has(other) =>
      "Pairs like {family.name(subject)} and {family.name(other)}"
    :shape(_) => "A shape from before"
  }
}
