// Families for tests to run on. Links drawn evenly among a few people seldom reach past first
// cousins, so these are grown a generation at a time.
import random
import ./family { Family }
import ./roster { Entry, Roster }
import ./tree { Id, Link }

// Five generations of three. Most parents are from the generation above and most couples share one,
// but not all, so there are also children raised by a grandparent, and cousins who marry.
pub fn grown(seed: Int) -> Family {
  var rng = random.new(seed), made = Family()

  // The ids are in no order of age, since nothing may depend on that.
  var people = List<Id>()
  for number in 0..15 { people.push(made.add_person("Person {number}", :neutral)) }
  rng.shuffle(edit people)

  for at in 3..15 {
    row = at / 3
    for _ in 0..[0, 1, 1, 1, 2, 2, 2, 3][rng.below(8)] {
      above = if rng.chance(0.9) { (row - 1) * 3 + rng.below(3) } else { rng.below(at) }
      link = Link { child: people[at], parent: people[above] }
      if made.has(link.child) and made.has(link.parent) and not made.tree.links.has(link) {
        made.add_parent(link, is_adoptive: rng.chance(0.2))
      }
    }
  }

  for _ in 0..rng.below(6) {
    at = rng.below(15)
    beside = if rng.chance(0.8) { at / 3 * 3 + rng.below(3) } else { rng.below(15) }
    (one, other) = (people[at], people[beside])
    if made.has(one) and made.has(other) and one != other and not made.tree.are_couple(one, other) {
      made.add_couple(one, other)
    }
  }

  made
}

// Two people, as a test draws them. Any number stands for someone in the family.
pub type Drawn = (Int, Int)

// People numbered from 1 to `size`, with each (child, parent) link and each couple that isn't
// refused. These families are odder than grown ones, and shrink to the smallest that fails.
pub fn tangled(size: Int, links: [Drawn], couples: [Drawn]) -> Family {
  var made = Family()
  for number in 1..=size { _ = made.add_person("Person {number}", :neutral) }
  for (child, parent) in links.map(drawn => ids_for(drawn, size)) {
    _ = made.add_parent(Link { child, parent }) catch _ {}
  }

  for (one, other) in couples.map(drawn => ids_for(drawn, size)) {
    _ = made.add_couple(one, other) catch _ {}
  }

  made
}

fn ids_for(drawn: Drawn, size: Int) -> (Id, Id) {
  (drawn.0.floor_mod(size) + 1, drawn.1.floor_mod(size) + 1)
}

// Eight generations of twelve, who all have both parents from the generation above.
pub fn village() -> Family {
  var rng = random.new(1), made = Family(), above = List<Id>()
  for generation in 0..8 {
    var row = List<Id>()
    for seat in 0..12 {
      child = made.add_person("Person {generation}.{seat}", :neutral)
      for parent in rng.sample(above, min(above.size, 2)) {
        if made.has(child) and made.has(parent) { made.add_parent(Link { child, parent }) }
      }

      row.push(child)
    }

    above = row
  }

  made
}

// 301 people: a founder, and 75 of their line who each have a partner and two children with them.
// Each partner's parent is entered too, so most of them have no term to someone who married in.
pub fn clan() -> Family {
  var people: List<Entry> = [Entry { name: "Kin 0" }]
  for at in 0..75 {
    (kin, partner, in_law) = ("Kin {at}", "Partner {at}", "Parent {at}")
    people.push(Entry { name: in_law })
    people.push(Entry { name: partner, parents: [in_law], partners: [kin] })
    for child in 1..=2 {
      people.push(Entry { name: "Kin {2 * at + child}", parents: [kin, partner] })
    }
  }

  Roster { people, me: "Partner 74" }.family()
}
