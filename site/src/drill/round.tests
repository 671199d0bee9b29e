import ../kinship/invented { id, lindqvists }
import ../kinship/terms { Role }

const links = lindqvists.tree

fn answered(subject: Str, other: Str, given: Term?) -> Round {
  var round = about(links, id(subject), id(other)) else panic("they're related")
  round.answer(links, given)
  round
}

fn cousin(degree: Int, removed: Int) -> Term { Term { role: :cousin(degree, removed) } }

// Climbs both lines, and misses only the link up from `forgets`.
fn Round.climb_all(edit self, forgets: Str = "") {
  while @hop() is some(hop) {
    @climb(links, if lindqvists.name(hop.from) == forgets { id("Gail") } else { hop.to })
  }
}

test "any of several relationships is accepted, and is the one that's shown" {
  for term in [cousin(1, 0), cousin(2, 0)] {
    round = answered("Zoe", "Maya", term)
    expect round.stage == :right and round.tie.term(links) == term
  }

  expect answered("Zoe", "Maya", cousin(3, 0)).stage == :climbing
  expect about(links, id("Gail"), id("Maya")) is none
}

test "a wrong answer is traced along the tie that it came nearest to" {
  round = answered("Iris", "Maya", Term { role: Role.aunt(2) })
  expect round.stage == :climbing
  expect round.tie.term(links) == Term { role: :aunt(1), bond: :in_law }
}

test "the same wrong answer is a forgotten link for one person, and a mix-up for another" {
  var forgetful = answered("Rosa", "Ben", cousin(1, 2))
  var muddled = copy forgetful
  forgetful.climb_all(forgets: "Carmen")
  forgetful.recount(links, cousin(2, 1))
  expect forgetful.forgotten == [Hop { from: id("Carmen"), way: :parent, to: id("Hugo") }]
  expect forgetful.miscount is none

  muddled.climb_all()
  muddled.recount(links, cousin(2, 1))
  expect muddled.forgotten.is_empty() and muddled.miscount == :wrong(cousin(1, 2), :mixed_up)
}

test "both can go wrong, and then the recount is what's judged" {
  var round = answered("Rosa", "Ben", cousin(1, 2))
  round.climb_all(forgets: "Ben")
  round.recount(links, cousin(3, 1))
  expect round.forgotten.size == 1 and round.miscount == :wrong(cousin(3, 1), :degree)
}

test "someone who wasn't sure is blamed only for what they then miss" {
  var round = answered("Rosa", "Ben", none)
  round.climb_all()
  var stuck = copy round
  round.recount(links, cousin(2, 1))
  expect round.stage == :traced and round.forgotten.is_empty() and round.miscount is none
  stuck.recount(links, none)
  expect stuck.miscount == :stuck
}

test "the parent who isn't on the way up is a right answer too" {
  var round = answered("Rosa", "Ben", none)
  round.climb(links, id("Luis"))
  expect round.forgotten.is_empty() and round.hop()?.from == id("Carmen")
}

test "a recount that's wrong in a new way is the one that's judged, even if every link was known" {
  var round = answered("Rosa", "Ben", cousin(1, 2))
  round.climb_all()
  var gave_up = copy round
  round.recount(links, cousin(2, 0))
  expect round.miscount == :wrong(cousin(2, 0), :removed)
  gave_up.recount(links, none)
  expect gave_up.miscount == :wrong(cousin(1, 2), :mixed_up)
}

test "an aunt or a niece by marriage can be named without it, and is shown in full" {
  (subject, other, role) = each(
    ("Kim", "Maya", Role.aunt(1)),
    ("Maya", "Lena", Role.niece(2)),
    ("Iris", "Maya", Role.aunt(1)),
  )
  round = answered(subject, other, Term { role })
  expect round.stage == :right and round.tie.term(links) == Term { role, bond: :in_law }
}

test "the shorter word does for the recount too" {
  var round = answered("Kim", "Maya", cousin(1, 0))
  round.climb_all(forgets: "Maya")
  round.recount(links, Term { role: :aunt(1) })
  expect round.stage == :traced and round.forgotten.size == 1 and round.miscount is none
}

test "nothing else can be left out of a term, or added to it" {
  expect answered("Lena", "Maya", Term { role: :aunt(1) }).stage == :climbing
  expect answered("Theo", "Maya", Term { role: :aunt(1), bond: :in_law }).stage == :climbing
  expect answered("Luis", "Maya", cousin(1, 2)).stage == :climbing
  expect answered("Kim", "Nora", Term { role: :sibling }).stage == :climbing
}
