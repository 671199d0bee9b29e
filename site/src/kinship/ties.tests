import ./tree { Link }
import ./words

// Each letter is a person. "ab>cd" makes a and b the parents of c and d, and "a+b" is a couple.
fn tree_of(text: Str) -> Tree {
  var made = Tree()
  for part in text.split(' ') {
    if part.cut('>') is (parents, some(children)) {
      for parent in parents.bytes {
        for child in children.bytes { made.add_link(Link { child, parent }) }
      }
    } else {
      made.add_couple(part[0], part[2])
    }
  }

  made
}

fn said(family: Str, subject: Id, other: Id) -> List<Text> {
  made = tree_of(family)
  distinct(made, subject, other).map(tie => words.for_term(tie.term(made), :female))
}

const clan = "a+b ab>cd c>e d>f e>g f>h h>i"

test "relatives are counted from their nearest shared ancestors" {
  expect said(clan, 'c', 'd') == ["sister"]
  expect said(clan, 'a', 'g') == ["great-grandmother"]
  expect said(clan, 'c', 'h') == ["great-aunt"]
  expect said(clan, 'f', 'c') == ["niece"]
  expect said(clan, 'e', 'i') == ["first cousin twice removed"]
  expect said(clan, 'g', 'i') == ["second cousin once removed"]
  expect said(clan, 'g', 'z') == []
}

test "both members of a couple are shared ancestors" {
  made = tree_of(clan)
  expect distinct(made, 'g', 'i').map(tie => tie.shared_ancestors(made)) == [['a', 'b']]
}

test "half needs a different parent on each side" {
  expect said("ab>c ax>d", 'c', 'd') == ["half-sister"]
  expect said("ab>c ax>d c>e d>f", 'e', 'f') == ["half first cousin"]
  expect said("ab>c a>d", 'c', 'd') == ["sister"]
  expect said("abx>c aby>d", 'c', 'd') == ["sister"]
}

test "a couple ties each partner to the other's relatives" {
  family = "a>cd c+x y>xz c>e d>f"
  expect said(family, 'x', 'c') == ["partner"]
  expect said(family, 'x', 'a') == ["daughter-in-law"]
  expect said(family, 'y', 'c') == ["mother-in-law"]
  expect said(family, 'x', 'd') == ["sister-in-law"] and said(family, 'z', 'c') == ["sister-in-law"]
  expect said(family, 'x', 'f') == ["aunt by marriage"]
  expect said(family, 'x', 'e') == ["stepmother"] and said(family, 'e', 'x') == ["stepdaughter"]
  expect said(family, 'y', 'a') == []
}

test "stepsiblings share no parent" {
  family = "a+b a>c b>d ab>e"
  expect said(family, 'c', 'd') == ["stepsister"]
  expect said(family, 'c', 'e') == ["sister"]
}

test "two people can be related in several ways" {
  expect said("a>bc x>yz by>d cz>e", 'd', 'e') == ["first cousin", "first cousin"]

  // A grandmother adopts her daughter's child.
  expect said("a>bc b>c", 'a', 'c') == ["mother", "grandmother"]
  expect said("a>bc b>c", 'b', 'c') == ["mother", "sister"]

  // Cousins marry, and have a child.
  expect said("a>bc b>d c>e d+e de>f", 'd', 'e') == ["first cousin", "partner"]
  expect said("a>bc b>d c>e d+e de>f", 'd', 'f') == ["mother", "first cousin once removed"]
}

type Few = Int where 0 <= it < 7

// The pairs of counts that are left when the two climb the raw links, each avoiding the people whom
// either has passed. The subject climbs first, and then the other.
fn counts_by_climbing(links: [Link], passed: [Id], at: Id, other: Id) -> List<(Int, Int)> {
  var counts = climbs_to(links, passed, other, at).map(steps => (passed.size, steps))
  for link in links {
    if link.child == at {
      counts.append(counts_by_climbing(links, passed + [at], link.parent, other))
    }
  }

  counts
}

fn climbs_to(links: [Link], avoided: [Id], from: Id, goal: Id) -> List<Int> {
  if avoided.has(from) { return [] }
  if from == goal { return [0] }
  links
    .filter(link => link.child == from)
    .flat_map(link => climbs_to(links, avoided, link.parent, goal).map(steps => steps + 1))
}

test "blood ties agree with plain climbing" (links: List<(Few, Few)>, couples: List<(Few, Few)>) {
  var made = Tree()
  for (child, parent) in links {
    _ = made.add_link(Link { child, parent }) catch _ {}
  }

  for (one, other) in couples {
    _ = made.add_couple(one, other) catch _ {}
  }

  for other in 1..4 {
    found = between(made, 0, other).filter(tie => not tie.is_by_marriage())
    counts = found.map(tie => (Int(tie.subject.steps()), Int(tie.other.steps())))
    expect counts.sorted() == counts_by_climbing(made.links, [], 0, other).sorted()
  }
}
