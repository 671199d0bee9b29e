import ./finders { first_tie, ties_of_person_1 }
import ./invented { id, lindqvists }
import ./samples
import ./terms { Bond }

fn traced(subject: Str, other: Str) -> Trace {
  for_practice(lindqvists.tree, first_tie(lindqvists, subject, other))
}

fn told(hops: [Hop]) -> List<Text> { hops.map(hop => "{hop.way.name} {lindqvists.name(hop.to)}") }

test "both people climb to their shared ancestors" {
  trace = traced("Rosa", "Ben")
  expect told(trace.subject_hops) == ["parent Carmen", "parent Hugo", "parent Alma"]
  expect told(trace.other_hops) == ["parent Nora", "parent June", "parent Pearl", "parent Otto"]
  expect trace.shared == [id("Alma"), id("Otto")]
  expect told(trace.up_to(4).other_hops) == ["parent Nora"] and trace.up_to(6).shared.is_empty()
}

test "a couple is a hop too" {
  expect told(traced("Kim", "Nora").hops()) == ["partner Theo", "parent Sam", "parent June"]
  expect told(traced("Omar", "Finn").hops()) == ["parent Kim", "parent Theo", "partner Kim"]
}

fn climb(subject: Str, other: Str) -> List<Text> {
  traced(subject, other).hops().map(hop => "{lindqvists.name(hop.from)}>{lindqvists.name(hop.to)}")
}

test "a tie's own links end with each other parent of two half siblings, and of nobody else" {
  expect climb("Finn", "Lucy") == ["Finn>Theo", "Lucy>Theo", "Finn>Gail", "Lucy>Kim"]
  expect climb("Lucy", "Finn") == ["Lucy>Theo", "Finn>Theo", "Lucy>Kim", "Finn>Gail"]
  expect climb("Omar", "Lucy") == ["Omar>Kim", "Lucy>Kim", "Lucy>Theo"]
  expect climb("Ben", "Maya") == ["Ben>Nora", "Maya>Dev"]
}

test "every hop of every trace was entered" {
  subject = each(1..=32)
  for other in lindqvists.ids() {
    for tie in ties.distinct(lindqvists.tree, subject, other) {
      hops = for_practice(lindqvists.tree, tie).hops()
      expect hops.size > 0
      expect hops.all(hop => hop.holds(lindqvists.tree) and hop.reversed().holds(lindqvists.tree))
    }
  }
}

// The tree of someone who knows just the links that are asked for, and the shared ancestors.
fn known_from(tie: Tie, whole: Trace) -> Tree {
  var known = Tree(), links = Set.of(whole.hops().filter_map(hop => hop.link()))
  for hop in whole.hops() {
    if hop.way == :partner { known.add_couple(hop.from, hop.to) }
  }

  for side in [tie.subject, tie.other] {
    child = side.line.get(side.steps() - 1) else continue
    for parent in whole.shared { links.add(Link { child, parent }) }
  }

  for link in links { known.add_link(link) }
  known
}

test "in any family, a climb asks for enough to tell the term from, and for nothing twice" (
  seed: Int,
) {
  family = samples.grown(seed)
  for one in family.ids() {
    for tie in family.ids().flat_map(other => ties.distinct(family.tree, one, other)) {
      whole = for_practice(family.tree, tie)
      expect ties.is_true(known_from(tie, whole), one, whole.other, tie.term(family.tree))
      expect Set.of(whole.hops()).keys() == whole.hops()
    }
  }
}

test "in any family, a climb ends with just the parents that settle a half or a step" (seed: Int) {
  family = samples.grown(seed)
  for tie in ties_of_person_1(family) {
    truth = tie.term(family.tree)
    is_through_siblings = truth.role is :sibling | :aunt(_) | :niece(_) | :cousin(_, _)
    for given in Bond.all.map(bond => some(Term { role: :sibling, bond })) + [none] {
      says_so = given?.bond is some(:half | :step)
      var expected = for_practice(family.tree, tie).hops()
      if truth.bond == :step or (truth.bond == :full and is_through_siblings and says_so) {
        for line in [tie.subject.line, tie.other.line] {
          from = line.get(line.size - 2) else continue
          for to in family.tree.parents(from) {
            hop = Hop { from, way: :parent, to }
            if not expected.has(hop) { expected.push(hop) }
          }
        }
      }

      expect for_asking(family.tree, tie, given).hops() == expected
    }
  }
}
