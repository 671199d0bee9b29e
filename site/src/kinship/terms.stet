// The terms for relationships, and the counting that leads to them. A term always says what one
// person, the subject, is to another: in "What is Rosa to Ben?", Rosa is the subject.
import json { Json }

// The numbers say how many generations lie between the two people, apart from a cousin's degree.
// `aunt` stands for uncles too, and `niece` for nephews.
pub type Role is Json =
  | partner
  | ancestor(generations: Int)
  | descendant(generations: Int)
  | sibling
  | aunt(generations: Int)
  | niece(generations: Int)
  | cousin(degree: Int, removed: Int)

pub type Bond is Json = full | half | step | in_law

pub data Term is Json { role: Role, bond: Bond = :full }

// Names the role of a subject who is `subject_steps` below a shared ancestor, when the other person
// is `other_steps` below them. Two people with no steps to climb can only be a couple.
pub fn role_for(subject_steps: Size, other_steps: Size) -> Role {
  gap = (subject_steps - other_steps).abs()
  match (subject_steps, other_steps) {
    (0, 0) => :partner
    (0, _) => :ancestor(gap)
    (_, 0) => :descendant(gap)
    (1, 1) => :sibling
    (1, _) => :aunt(gap)
    (_, 1) => :niece(gap)
    else => :cousin(min(subject_steps, other_steps) - 1, gap)
  }
}

// What the other person is to the subject.
pub fn Role.reversed(self) -> Role {
  match self {
    :ancestor(generations) => :descendant(generations)
    :descendant(generations) => :ancestor(generations)
    :aunt(generations) => :niece(generations)
    :niece(generations) => :aunt(generations)
    :partner | :sibling | :cousin(_, _) => self
  }
}

pub fn Term.reversed(self) -> Term { Term { role: @role.reversed(), bond: @bond } }

// Whether this answer names a term. Families leave "by marriage" off an aunt or a niece.
pub fn Term.names(self, truth: Term) -> Bool {
  can_be_plain = truth.bond == :in_law and truth.role is :aunt(_) | :niece(_)
  @role == truth.role and (@bond == truth.bond or (@bond == :full and can_be_plain))
}

// Whether two roles differ at most in their numbers.
pub fn Role.is_like(self, other: Role) -> Bool { @simplest() == other.simplest() }

fn Role.simplest(self) -> Role {
  match self {
    :ancestor(_) => :ancestor(1)
    :descendant(_) => :descendant(1)
    :aunt(_) => :aunt(1)
    :niece(_) => :niece(1)
    :cousin(_, _) => :cousin(1, 0)
    :partner | :sibling => self
  }
}

// The two climbs that make this role, with the shorter first.
pub fn Role.climbs(self) -> (Int, Int) {
  shorter = match self {
    :partner | :ancestor(_) | :descendant(_) => 0
    :sibling | :aunt(_) | :niece(_) => 1
    :cousin(degree, _) => degree + 1
  }

  (shorter, shorter + @gap())
}

// How many generations apart the two people are.
pub fn Role.gap(self) -> Int {
  match self {
    :partner | :sibling => 0
    :ancestor(gap) | :descendant(gap) | :aunt(gap) | :niece(gap) | :cousin(_, gap) => gap
  }
}

pub proof fn counting_from_the_other_side_gives_the_matching_role(steps: Size, other_steps: Size) {
  claim role_for(other_steps, steps) == role_for(steps, other_steps).reversed()
}

// First cousins share grandparents, who are two steps up, and each further step adds a degree.
pub proof fn cousins_are_counted_by_the_book(degree: u16, removed: u16) {
  claim if degree >= 1 {
    role_for(Int(degree) + 1, Int(degree) + 1 + removed) == :cousin(degree, removed)
  }
}

// Two different pairs of counts never get the same role, unless one is the other turned round.
pub proof fn a_role_has_one_shape(a: Size, b: Size, c: Size, d: Size) {
  claim if role_for(a, b) == role_for(c, d) { (a, b) == (c, d) or (a, b) == (d, c) }
}
