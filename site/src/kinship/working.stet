// Shows the working: how a tie's counts lead to its term, a step at a time.
import ./family { Family }
import ./terms { Term }
import ./ties { Side, Tie }
import ./trace { Hop }
import ./tree { Id }
import ./words

pub data Step { title: Text, text: Text }

// Such as "Rosa is Ben's second cousin once removed."
pub fn sentence(family: Family, tie: Tie) -> Text {
  "{family.name(tie.subject.person)} is {family.name(tie.other.person)}’s {family.word_for(tie)}."
}

// An in-law is a relative too, but their partner has no term.
pub fn why_no_term(family: Family, one: Id, other: Id) -> Text {
  is_in_laws_partner = [(one, other), (other, one)].any(((person, relative)) => {
    family.tree.partners(person)
      .any(partner => not ties.between(family.tree, partner, relative).is_empty())
  })

  relatives = if is_in_laws_partner { "relatives by descent" } else { "relatives" }
  "By the links entered, they share no ancestor, and neither is the partner of one of the other’s {relatives}."
}

// Such as "Carmen is Rosa's mother."
pub fn fact(family: Family, hop: Hop) -> Text {
  "{family.name(hop.to)} is {family.name(hop.from)}’s {noun(family, hop)}."
}

pub fn noun(family: Family, hop: Hop) -> Text {
  gender = family.person(hop.to).gender
  match hop.way {
    :parent => gender.parent
    :child => gender.child
    :partner => "partner"
  }
}

pub fn steps(family: Family, tie: Tie) -> List<Step> {
  if tie.subject.top() != tie.other.top() { return [couple_step(family, tie)] }
  var found = [tie.subject, tie.other].filter_map(side => marriage_step(family, side))
  found.push(Step { title: "Climb", text: climb(family, tie) })
  found.append(adoption_steps(family, tie))
  found.append(naming_steps(family, tie))
  if tie.bond_of_lines(family.tree) == :half { found.push(half_step(family, tie)) }
  found
}

fn couple_step(family: Family, tie: Tie) -> Step {
  couple = "{family.name(tie.subject.top())} and {family.name(tie.other.top())}"
  if tie.subject.steps() == 0 {
    return Step { title: "Couple", text: "{couple} are a couple." }
  }

  Step { title: "Step", text: "They share no parent, but their parents {couple} are a couple." }
}

fn marriage_step(family: Family, side: Side) -> Step? {
  if not side.is_by_marriage() { return none }
  partner = family.name(side.line[0])
  Step {
    title: "Couple",
    text: "{family.name(side.person)} is {partner}’s partner, so count from {partner}.",
  }
}

fn climb(family: Family, tie: Tie) -> Text {
  ancestors = names(family, tie.shared_ancestors(family.tree))
  climbers = [tie.subject, tie.other].filter(side => side.steps() > 0)
  first = "{family.name(climbers[0].line[0])} is {climbers[0].steps().with_noun("step", "steps")} below {ancestors}"
  second = climbers.get(1) else return "{first}."
  "{first}, and {family.name(second.line[0])} is {second.steps()}."
}

fn adoption_steps(family: Family, tie: Tie) -> List<Step> {
  links = trace.for_practice(family.tree, tie).hops().filter_map(hop => hop.link())
  links.filter(link => family.is_adoptive(link)).map(link => Step {
    title: "Adoption",
    text: "{family.name(link.parent)} adopted {family.name(link.child)}, and that counts in full.",
  })
}

fn naming_steps(family: Family, tie: Tie) -> List<Step> {
  nearer = tie.shorter()
  further = tie.longer()
  gap = further.steps() - nearer.steps()
  if nearer.steps() >= 2 { return cousin_steps(nearer.steps(), gap) }
  if gap == 0 {
    return [Step { title: "Name", text: "One step each makes them siblings." }]
  }

  if nearer.steps() == 0 {
    return [
      Step {
        title: "Name",
        text: "One step is a parent. The second adds “grand”, and each after that a “great”.",
      },
    ]
  }

  (elder, younger) = (family.name(nearer.line[0]), family.name(further.line[0]))
  sibling = family.person(further.line[gap])
  ancestor = words.for_role(:ancestor(gap), sibling.gender)
  bond = tie.bond_of_lines(family.tree)
  aunt = words.for_term(Term { role: :aunt(gap), bond }, family.person(nearer.line[0]).gender)
  half = if bond == :half { "half " } else { "" }
  text = "{elder} is a {half}sibling of {younger}’s {ancestor} {sibling.name}, and so {younger}’s {aunt}."
  [Step { title: "Name", text }]
}

fn cousin_steps(shorter: Int, gap: Int) -> List<Step> {
  degree = "{subtraction(shorter, 1)}: {words.ordinal(shorter - 1)} cousins."
  removed = if gap == 0 { "not removed" } else { "{words.times(gap)} removed" }
  [
    Step { title: "Degree", text: "Take one from the shorter climb. {degree}" },
    Step {
      title: "Removed",
      text: "Take the difference. {subtraction(shorter + gap, shorter)}: {removed}.",
    },
  ]
}

// Its spaces don't break, so that it stays on one line.
fn subtraction(from: Int, taken: Int) -> Text {
  "{from} − {taken} = {from - taken}".replace(" ", "\u{a0}")
}

fn half_step(family: Family, tie: Tie) -> Step {
  siblings = [tie.subject, tie.other].map(side => side.line[side.steps() - 1])
  Step { title: "Half", text: "{names(family, siblings)} share just one parent." }
}

pub fn names(family: Family, people: [Id]) -> Text {
  words.listed(people.map(id => family.name(id)))
}
