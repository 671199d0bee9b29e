// Says who someone is when there's no term for it, as in "mother of Finn, Maya's first cousin".
import extra/text_order
import ./family { Family, Person }
import ./reach { Reach }
import ./ties { Tie, has_a_term, is_closest, is_tie }
import ./tree { Id, Tree }

// What the subject is to a go-between, and what the go-between is to the other person.
pub data Description { first: Tie, second: Tie }

pub fn Description.go_between(self) -> Id { @first.other.person }

fn Description.reversed(self) -> Description {
  Description { first: @second.reversed(), second: @first.reversed() }
}

// Such as "mother of Finn, Maya's first cousin".
pub fn Description.words(self, family: Family) -> Text {
  (go_between, other) = (family.name(@go_between()), family.name(@second.other.person))

  // Without this left-to-right mark, two Arabic or Hebrew names would change places on the screen.
  mark = if go_between.chars.any(is_right_to_left) { "\u{200e}" } else { "" }
  "{family.word_for(@first)} of {go_between},{mark} {other}’s {family.word_for(@second)}"
}

// These are the blocks that Unicode keeps for such scripts.
fn is_right_to_left(char: Char) -> Bool {
  Int(char) is 0x590..=0x8ff | 0xfb1d..=0xfdff | 0xfe70..=0xfefc | 0x10800..=0x10fff
    | 0x1e800..=0x1efff
}

// Such as "Gail is the mother of Finn, Maya's first cousin."
pub fn Description.sentence(self, family: Family) -> Text {
  "{family.name(@first.subject.person)} is the {@words(family)}."
}

// Tracing everyone to everyone is too slow for a long list, so this is made once for them all.
pub type Describer { pub readonly family: Family, candidates: List<Candidate> }
  claim @candidates.size == @family.people.size and every at, each in @candidates {
    each.id == @family.people[at].id and each.place == place_of(@family.people[at])
  }
  claim every each in @candidates {
    each.place.2 == each.id and each.reach.covers(@family.tree, each.id)
  }

data Candidate { id: Id, place: Place, reach: Reach }

// A place in alphabetical order. Names that differ only in an accent have the same key, and the id
// makes sure that no two people have the same place.
type Place = (Text, Text, Id)

fn place_of(person: Person) -> Place { (text_order.sort_key(person.name), person.name, person.id) }

// The lengths of a description's halves, and its go-between's place. The least is the best.
type Rank = (Int, Int, Place)

// Someone who may be a go-between, and the best rank that they could have.
data Lead { id: Id, at_best: Rank }

pub fn Describer.new(family: Family) -> Describer {
  claim identical(result.family, family)

  candidates = family.people.map(person => Candidate {
    id: person.id,
    place: place_of(person),
    reach: reach.of(family.tree, person.id),
  })

  Describer { family, candidates }
}

// The first is through the go-between who's nearest to the subject. Asking in reverse may pick
// another, who then comes second, so that each description has its match in reverse.
pub fn Describer.describe(self, subject: Id, other: Id) -> List<Description> {
  claim (not result.is_empty())
    == (subject != other
      and not has_a_term(@family.tree, subject, other)
      and has_a_go_between(@family, subject, other))
  claim every each in result {
    @family.has(each.go_between())
      and each.holds(@family.tree, subject, each.go_between(), other)
      and each.is_listed_first(@family.tree)
  }

  claim if result.first() is some(first) { @is_nearest(subject, other, first) }
  claim if result.last() is some(last) { @is_nearest(other, subject, last.reversed()) }
  claim result.size <= 1 or (result.size == 2 and result[0].go_between() != result[1].go_between())

  if subject == other or not ties.between(@family.tree, subject, other).is_empty() { return [] }
  leads = @leads(subject, other)
  first = @nearest(subject, other, leads) else return []
  proof leads_hold_in_reverse(self, subject, other, leads)
  proof a_description_holds_in_reverse(@family.tree, subject, first.go_between(), other, first)

  // A go-between is one from either side, so this always finds someone, as the first claim shows.
  back = @nearest(other, subject, leads.map(lead => lead.reversed())) else return []
  proof a_description_holds_in_reverse(@family.tree, other, back.go_between(), subject, back)
  proof the_first_listed_is_so_in_reverse(@family.tree, first)
  proof the_first_listed_is_so_in_reverse(@family.tree, back)
  prove if back.go_between() == first.go_between() { back == first.reversed() }
  if back.go_between() == first.go_between() { [first] } else { [first, back.reversed()] }
}

// What `describe` would give the other way round, without looking again.
pub fn in_reverse(found: [Description]) -> List<Description> {
  found.reversed().map(each => each.reversed())
}

fn Describer.leads(self, subject: Id, other: Id) -> List<Lead> {
  claim @misses_nobody(subject, other, result)

  (subjects, others) = (reach.of(@family.tree, subject), reach.of(@family.tree, other))
  var leads = List<Lead>()
  for each in @candidates {
    prove every found: Description {
      if found.holds(@family.tree, subject, each.id, other) {
        each.id != subject
          and each.id != other
          and subjects.meets(each.reach, found.first.length())
          and others.meets(each.reach, found.second.length())
      }
    } by {
      a_description_holds_in_reverse(@family.tree, subject, each.id, other, found)
      reach.no_tie_is_ruled_out(@family.tree, subjects, each.reach, found.first)
      reach.no_tie_is_ruled_out(@family.tree, others, each.reach, found.second.reversed())
    }

    if each.id == subject or each.id == other { continue }
    near = subjects.least_length(each.reach) else continue
    far = others.least_length(each.reach) else continue
    leads.push(Lead { id: each.id, at_best: (near, far, each.place) })
  }

  leads
}

fn Lead.reversed(self) -> Lead {
  Lead { id: @id, at_best: (@at_best.1, @at_best.0, @at_best.2) }
}

// Traces only the leads who could beat the best so far, which is usually just the first.
fn Describer.nearest(self, subject: Id, other: Id, leads: [Lead]) -> Description? {
  proved require @misses_nobody(subject, other, leads)

  spec tree = @family.tree
  claim if result is some(found) {
    @is_nearest(subject, other, found)
      and found.is_listed_first(tree)
      and @family.has(found.go_between())
      and found.holds(tree, subject, found.go_between(), other)
  }

  claim if result is none { not has_a_go_between(@family, subject, other) }

  var best: (Rank, Description)? = none
  sorted = leads.sorted_by(lead => lead.at_best)
  for done, lead in sorted {
    invariant if best is some((rank, found)) {
      found.is_listed_first(tree) and any chosen in @candidates {
        found.is_closest(tree, subject, chosen.id, other) and rank == found.rank(chosen)
      }
    }

    invariant every earlier in sorted[..done] {
      every each: Candidate, rival: Description {
        if earlier.foresees(each, rival) and rival.holds(tree, subject, each.id, other) {
          best is some((rank, _))
            and if rival.is_closest(tree, subject, each.id, other) { rank <= rival.rank(each) }
        }
      }
    }

    if best is some((to_beat, _)) and to_beat <= lead.at_best { continue }
    found = through(@family.tree, subject, lead.id, other) else continue
    rank = (found.first.length(), found.second.length(), lead.at_best.2)
    if best is some((to_beat, _)) and to_beat <= rank { continue }
    best = (rank, found)
  }

  prove every each in @candidates {
    every rival: Description {
      if rival.holds(tree, subject, each.id, other) {
        best is some((rank, _))
          and if rival.is_closest(tree, subject, each.id, other) { rank <= rival.rank(each) }
      }
    }
  }

  prove every at in 0..@candidates.size, one: Tie, two: Tie {
    if is_tie(tree, subject, @family.people[at].id, one)
        and is_tie(tree, @family.people[at].id, other, two) {
      best is not none
    }
  } by {
    prove (Description { first: one, second: two }).holds(tree, subject, @candidates[at].id, other)
  }

  best?.1
}

fn through(tree: Tree, subject: Id, id: Id, other: Id) -> Description? {
  claim if result is some(found) {
    found.is_closest(tree, subject, id, other) and found.is_listed_first(tree)
  }

  claim every rival: Description {
    if rival.holds(tree, subject, id, other) {
      result is some(found)
        and if rival.is_closest(tree, subject, id, other) {
          found.first.length() == rival.first.length()
            and found.second.length() == rival.second.length()
        }
    }
  }

  Description {
    first: try ties.distinct(tree, subject, id).first(),
    second: try ties.distinct(tree, id, other).first(),
  }
}

// The rest of this file says what the claims above mean, and helps to prove them.

spec fn has_a_go_between(family: Family, subject: Id, other: Id) -> Bool {
  any person in family.people {
    has_a_term(family.tree, subject, person.id) and has_a_term(family.tree, person.id, other)
  }
}

spec fn Description.holds(self, tree: Tree, subject: Id, id: Id, other: Id) -> Bool {
  is_tie(tree, subject, id, @first) and is_tie(tree, id, other, @second)
}

spec fn Description.is_closest(self, tree: Tree, subject: Id, id: Id, other: Id) -> Bool {
  is_closest(tree, subject, id, @first) and is_closest(tree, id, other, @second)
}

spec fn Description.is_listed_first(self, tree: Tree) -> Bool {
  heads_its_list(tree, @first) and heads_its_list(tree, @second)
}

spec fn heads_its_list(tree: Tree, tie: Tie) -> Bool {
  ties.distinct(tree, tie.subject.person, tie.other.person) returns _
    and ties.distinct(tree, tie.subject.person, tie.other.person).first() == tie
}

spec fn Description.rank(self, go_between: Candidate) -> Rank {
  (@first.length(), @second.length(), go_between.place)
}

// Whether no go-between is nearer to the subject, or as near and nearer to the other, or as near to
// both and earlier in the alphabet.
spec fn Describer.is_nearest(self, subject: Id, other: Id, found: Description) -> Bool {
  any chosen in @candidates {
    found.is_closest(@family.tree, subject, chosen.id, other) and every each in @candidates {
      every rival: Description {
        if rival.is_closest(@family.tree, subject, each.id, other) {
          found.rank(chosen) <= rival.rank(each)
        }
      }
    }
  }
}

// Whether each lead is one of the family, and every go-between has one that ranks them no worse
// than tracing would.
spec fn Describer.misses_nobody(self, subject: Id, other: Id, leads: [Lead]) -> Bool {
  (every lead in leads {
    any each in @candidates { lead.is_for(each) }
  })
    and every each in @candidates {
      every found: Description {
        if found.holds(@family.tree, subject, each.id, other) {
          any lead in leads { lead.foresees(each, found) }
        }
      }
    }
}

spec fn Lead.is_for(self, each: Candidate) -> Bool { @id == each.id and @at_best.2 == each.place }

spec fn Lead.foresees(self, each: Candidate, found: Description) -> Bool {
  @is_for(each) and @at_best.0 <= found.first.length() and @at_best.1 <= found.second.length()
}

proof fn a_description_holds_in_reverse(
  tree: Tree,
  subject: Id,
  id: Id,
  other: Id,
  found: Description,
) {
  require found.holds(tree, subject, id, other)
  claim found.reversed().holds(tree, other, id, subject)
}

proof fn the_first_listed_is_so_in_reverse(tree: Tree, found: Description) {
  require found.is_listed_first(tree)
  claim found.reversed().is_listed_first(tree)

  ties.the_ways_are_in_the_same_order_in_reverse(
    tree, found.first.subject.person, found.first.other.person,
  )

  // The same goes for the second half.
  ties.the_ways_are_in_the_same_order_in_reverse(
    tree, found.second.subject.person, found.second.other.person,
  )
}

proof fn leads_hold_in_reverse(describer: Describer, subject: Id, other: Id, leads: [Lead]) {
  require describer.misses_nobody(subject, other, leads)
  claim describer.misses_nobody(other, subject, leads.map(lead => lead.reversed()))

  tree = describer.family.tree
  prove every each in describer.candidates {
    every found: Description {
      if found.holds(tree, other, each.id, subject) {
        any lead in leads { lead.reversed().foresees(each, found) }
      }
    }
  } by {
    a_description_holds_in_reverse(tree, other, each.id, subject, found)
  }
}

proof fn only_one_is_nearest(
  describer: Describer,
  subject: Id,
  other: Id,
  one: Description,
  two: Description,
) {
  require describer.is_nearest(subject, other, one) and describer.is_nearest(subject, other, two)
  require one.is_listed_first(describer.family.tree) and two.is_listed_first(describer.family.tree)
  claim one == two
}

pub proof fn asking_in_reverse_gives_the_matching_descriptions(
  describer: Describer,
  one: Id,
  other: Id,
) {
  claim if describer.describe(one, other) returns there
      and describer.describe(other, one) returns back {
    back == in_reverse(there)
  }

  tree = describer.family.tree
  prove every a: Id, b: Id { has_a_term(tree, a, b) == has_a_term(tree, b, a) } by {
    ties.having_a_term_goes_both_ways(tree, a, b)
  }

  if describer.describe(one, other) returns there
      and describer.describe(other, one) returns back
      and not there.is_empty() {
    the_first_listed_is_so_in_reverse(tree, there[there.size - 1])
    the_first_listed_is_so_in_reverse(tree, back[back.size - 1])  // And the other way round.
    only_one_is_nearest(describer, one, other, there[0], back[back.size - 1].reversed())
    only_one_is_nearest(describer, other, one, back[0], there[there.size - 1].reversed())
  }
}
