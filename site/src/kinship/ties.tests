import ./samples
import ./terms { Role }
import ./tree { Link }
import ./words

// Each letter is a person. "ab>cd" makes a and b the parents of c and d, and "a+b" is a couple.
fn tree_of(text: Str) -> Tree {
  var made = Tree()
  for part in text.split(' ') {
    if part.cut('>') is (parents, some(children)) {
      for parent in parents.bytes {
        for child in children.bytes { made.add_link(Link { child, parent }) }
      }
    } else {
      made.add_couple(part[0], part[2])
    }
  }

  made
}

fn said(family: Str, subject: Id, other: Id) -> List<Text> {
  made = tree_of(family)
  distinct(made, subject, other).map(tie => words.for_term(tie.term(made), :female))
}

const clan = "a+b ab>cd c>e d>f e>g f>h h>i"

test "relatives are counted from their nearest shared ancestors" {
  expect said(clan, 'c', 'd') == ["sister"]
  expect said(clan, 'a', 'g') == ["great-grandmother"]
  expect said(clan, 'c', 'h') == ["great-aunt"]
  expect said(clan, 'f', 'c') == ["niece"]
  expect said(clan, 'e', 'i') == ["first cousin twice removed"]
  expect said(clan, 'g', 'i') == ["second cousin once removed"]
  expect said(clan, 'g', 'z') == []
}

test "both members of a couple are shared ancestors" {
  made = tree_of(clan)
  expect distinct(made, 'g', 'i').map(tie => tie.shared_ancestors(made)) == [['a', 'b']]
}

test "half needs just one shared parent, and another on either side" {
  expect said("ab>c ax>d", 'c', 'd') == ["half-sister"]
  expect said("ab>c ax>d c>e d>f", 'e', 'f') == ["half first cousin"]
  expect said("ab>c a>d", 'c', 'd') == ["half-sister"]
  expect said("ab>c a>d", 'd', 'c') == ["half-sister"]
  expect said("a+b ab>c a>d", 'c', 'd') == ["half-sister"]
  expect said("a+b ab>c a>d c>e d>f", 'f', 'e') == ["half first cousin"]
  expect said("a+b a>cd", 'c', 'd') == ["sister"]
  expect said("abx>c aby>d", 'c', 'd') == ["sister"]
}

test "half stays half, however far down the lines go" {
  family = "ab>c ax>d c>e d>f e>g f>h h>i"
  expect said(family, 'c', 'h') == ["half-great-aunt"]
  expect said(family, 'g', 'h') == ["half second cousin"]
  expect said(family, 'i', 'g') == ["half second cousin once removed"]
}

test "an ancestor's partner is a step-relative, however far up they are" {
  family = "a+x a>b b>c c>d d+y"
  expect said(family, 'x', 'c') == ["step-grandmother"]
  expect said(family, 'd', 'x') == ["step-great-granddaughter"]
  expect said(family, 'b', 'y') == ["grandmother-in-law"] and said(family, 'x', 'y') == []
}

test "a couple ties each partner to the other's relatives" {
  family = "a>cd c+x y>xz c>e d>f"
  expect said(family, 'x', 'c') == ["partner"]
  expect said(family, 'x', 'a') == ["daughter-in-law"]
  expect said(family, 'y', 'c') == ["mother-in-law"]
  expect said(family, 'x', 'd') == ["sister-in-law"] and said(family, 'z', 'c') == ["sister-in-law"]
  expect said(family, 'x', 'f') == ["aunt by marriage"]
  expect said(family, 'x', 'e') == ["stepmother"] and said(family, 'e', 'x') == ["stepdaughter"]
  expect said(family, 'y', 'a') == []
}

test "a stepparent's parent has no term, and nor does a partner's sibling's partner" {
  expect said("a>c a+x y>x", 'y', 'c') == []
  expect said("a>cd c+x d+y", 'x', 'y') == []
}

test "stepsiblings share no parent" {
  family = "a+b a>c b>d ab>e"
  expect said(family, 'c', 'd') == ["stepsister"]
  expect said(family, 'c', 'e') == ["half-sister"]
}

test "two people can be related in several ways" {
  expect said("a>bc x>yz by>d cz>e", 'd', 'e') == ["first cousin", "first cousin"]

  // A grandmother adopts her daughter's child.
  expect said("a>bc b>c", 'a', 'c') == ["mother", "grandmother"]
  expect said("a>bc b>c", 'b', 'c') == ["mother", "half-sister"]

  // Cousins marry, and have a child.
  expect said("a>bc b>d c>e d+e de>f", 'd', 'e') == ["first cousin", "partner"]
  expect said("a>bc b>d c>e d+e de>f", 'd', 'f') == ["mother", "first cousin once removed"]
}

fn lengths(made: Tree, subject: Id, other: Id) -> List<Int> {
  distinct(made, subject, other).map(tie => tie.length())
}

test "a tie's length counts its parent links and its couple" {
  made = tree_of("a>bc a+x x>y b+p q>p")
  expect lengths(made, 'a', 'b') == [1]  // Mother
  expect lengths(made, 'p', 'b') == [1]  // Partner
  expect lengths(made, 'x', 'b') == [2]  // Stepmother
  expect lengths(made, 'c', 'b') == [2]  // Sister
  expect lengths(made, 'q', 'b') == [2]  // Mother-in-law
  expect lengths(made, 'y', 'b') == [3]  // Stepsister
  expect lengths(made, 'c', 'p') == [3]  // Sister-in-law
}

// The pairs of counts that are left when the two climb the raw links, each avoiding the people whom
// either has passed. The subject climbs first, and then the other.
fn counts_by_climbing(links: [Link], passed: [Id], at: Id, other: Id) -> List<(Int, Int)> {
  var counts = climbs_to(links, passed, other, at).map(steps => (passed.size, steps))
  for link in links {
    if link.child == at {
      counts.append(counts_by_climbing(links, passed + [at], link.parent, other))
    }
  }

  counts
}

fn climbs_to(links: [Link], avoided: [Id], from: Id, goal: Id) -> List<Int> {
  if avoided.has(from) { return [] }
  if from == goal { return [0] }
  links
    .filter(link => link.child == from)
    .flat_map(link => climbs_to(links, avoided, link.parent, goal).map(steps => steps + 1))
}

test "blood ties agree with plain climbing" (
  links: List<samples.Drawn>,
  couples: List<samples.Drawn>,
) {
  made = samples.tangled(7, links, couples).tree
  for other in 2..=4 {
    found = between(made, 1, other).filter(tie => not tie.is_by_marriage())
    counts = found.map(tie => (Int(tie.subject.steps()), Int(tie.other.steps())))
    expect counts.sorted() == counts_by_climbing(made.links, [], 1, other).sorted()
  }
}

// The rest of this file is a plain model of every term. It works down from each ancestor, where the
// code works up from each person, and it reads nothing but the raw links and couples.
fn raw_parents(made: Tree, child: Id) -> List<Id> {
  made.links.filter(link => link.child == child).map(link => link.parent)
}

fn raw_partners(made: Tree, person: Id) -> List<Id> {
  made.couples.filter(couple => couple.first == person).map(couple => couple.second)
    + made.couples.filter(couple => couple.second == person).map(couple => couple.first)
}

// Every way down from one person, with the eldest first.
fn descents(made: Tree, top: Id) -> List<List<Id>> {
  var found: List<List<Id>> = [[top]]
  for link in made.links {
    if link.parent == top {
      found.append(descents(made, link.child).map(rest => [top] + rest))
    }
  }

  found
}

fn plain_role(down: Int, other_down: Int) -> Role {
  if down == 0 { return :ancestor(other_down) }
  if other_down == 0 { return :descendant(down) }
  if down == 1 {
    return if other_down == 1 { :sibling } else { :aunt(other_down - 1) }
  }

  if other_down == 1 { return :niece(down - 1) }
  if down < other_down {
    :cousin(down - 1, other_down - down)
  } else {
    :cousin(other_down - 1, down - other_down)
  }
}

type Facts = Set<(Id, Id, Term)>

// Adds what the people at the feet of two ways down are to each other, and what the first one's
// partners are to the second.
fn add_fork(edit facts: Facts, made: Tree, left: [Id], right: [Id]) {
  (one, other) = (left[left.size - 1], right[right.size - 1])
  (role, back) =
    (plain_role(left.size - 1, right.size - 1), plain_role(right.size - 1, left.size - 1))
  var is_half = false
  if left.size > 1 and right.size > 1 {
    (mine, theirs) = (raw_parents(made, left[1]), raw_parents(made, right[1]))
    is_half = mine.count(parent => theirs.has(parent)) == 1 and max(mine.size, theirs.size) > 1
  }

  facts.add((one, other, Term { role, bond: if is_half { :half } else { :full } }))
  for partner in raw_partners(made, one) {
    if right.has(partner) or (left.size == 1 and raw_parents(made, right[1]).has(partner)) {
      continue
    }

    bond: Bond = if left.size == 1 { :step } else { :in_law }
    facts.add((partner, other, Term { role, bond }))
    facts.add((other, partner, Term { role: back, bond }))
  }
}

fn plain_facts(made: Tree, people: [Id]) -> Facts {
  var facts = Facts()
  for top in people {
    ways = descents(made, top)
    for left in ways {
      for right in ways {
        if left != right and left[1..].all(person => not right.has(person)) {
          add_fork(edit facts, made, left, right)
        }
      }
    }

    for partner in raw_partners(made, top) {
      facts.add((top, partner, Term { role: :partner }))
      for child in people.filter(person => raw_parents(made, person).has(top)) {
        for other in people.filter(person => raw_parents(made, person).has(partner)) {
          if raw_parents(made, child).all(parent => not raw_parents(made, other).has(parent)) {
            facts.add((child, other, Term { role: :sibling, bond: :step }))
          }
        }
      }
    }
  }

  facts
}

test "everyone's terms agree with a plain model, and the closest comes first" (seed: Int) {
  family = samples.grown(seed)
  var facts = Facts()
  for one in family.ids() {
    for other in family.ids() {
      found = distinct(family.tree, one, other)
      for tie in found { facts.add((one, other, tie.term(family.tree))) }
      ranks = found.map(
        tie => (
          tie.term(family.tree).bond is :step | :in_law or tie.term(family.tree).role == :partner,
          tie.subject.line.size + tie.other.line.size,
        )
      )
      expect ranks == ranks.sorted()
    }
  }

  expected = plain_facts(family.tree, family.ids())
  expect facts.keys().filter(fact => not expected.has(fact)) == []
  expect expected.keys().filter(fact => not facts.has(fact)) == []
}

test "the sample families have the distant and awkward terms" {
  var terms = Set<Text>()
  for seed in 0..20 {
    family = samples.grown(seed)
    for (_, _, term) in plain_facts(family.tree, family.ids()) {
      terms.add(words.for_term(term, :female))
    }
  }

  wanted = [
    "half second cousin",
    "third cousin",
    "step-grandmother",
    "stepsister",
    "great-aunt by marriage",
  ]
  expect wanted.filter(term => not terms.has(term)).is_empty()
}
