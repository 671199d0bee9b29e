import ../chart/ladder
import ../kinship/finders { ties_of_person_1 }
import ../kinship/invented { id, lindqvists }
import ../kinship/roster { Entry, Roster }
import ../kinship/samples
import ../kinship/terms { Bond }
import ../kinship/ties
import ../kinship/tree
import ../kinship/words
import ../kinship/working
import ./advice
import ./progress { Progress }

fn Session.score(edit self, move: Move, edit scores: Progress) {
  if @play(move) is some(outcome) { scores.record(outcome) }
}

fn Session.answer_well(edit self, edit scores: Progress) {
  if @hop() is some(hop) { return @score(:pick(hop.to), edit scores) }
  if @exercise is :relation(played) { @score(:name(played.tie.term(@family.tree)), edit scores) }
}

// Calls Rosa the first cousin twice removed of Ben, and gets the rest right but for one link, if
// any.
fn slip_up(edit scores: Progress, forgets: Str = "") -> Session {
  var session = Session(lindqvists, 7)
  session.ask(Pair { subject: id("Rosa"), other: id("Ben") })
  session.score(:name(Term { role: :cousin(1, 2) }), edit scores)
  while session.outcome() is none {
    if session.hop() is some(hop) and lindqvists.name(hop.from) == forgets {
      session.score(:pick(none), edit scores)
    } else {
      session.answer_well(edit scores)
    }
  }

  session
}

test "a forgotten link is practiced from each end, and then in a whole question" {
  var scores = Progress {}
  var session = slip_up(edit scores, forgets: "June")
  hop = Hop { from: id("June"), way: :parent, to: id("Pearl") }
  expect scores.spots.map(spot => spot.focus) == [:link(hop)]
  for asked in [hop, hop.reversed()] {
    session.practice(scores.spots[0])
    expect session.hop() == asked and session.choices.has(asked.to)
    session.answer_well(edit scores)
  }

  session.practice(scores.spots[0])
  session.answer_well(edit scores)
  expect session.exercise is :relation(played) and played.hops.has(hop)
  expect scores == Progress { asked: 4, right: 3, streak: 3, mended: 1 }
}

test "a mix-up is practiced on three other pairs of the same shape" {
  var scores = Progress {}
  var session = slip_up(edit scores)
  var seen = Set.of([[id("Rosa"), id("Ben")]].map(pair => pair.sorted()))
  while scores.spots.first() is some(spot) {
    session.practice(spot)
    session.answer_well(edit scores)
    pair = session.outcome()?.pair else panic("it was answered")
    expect lindqvists.words_for(pair.subject, pair.other) == ["second cousin once removed"]
    seen.add([pair.subject, pair.other].sorted())
  }

  expect seen.size == 4
}

// Opens the practice of a spot, gives this answer, and returns the round.
fn practiced(people: [Entry], spot: Spot, given: Term?) -> Round {
  var session = Session(Roster { people }.family(), 1)
  session.practice(spot)
  _ = session.play(:name(given))
  session.opened()
}

test "a shape is practiced on that shape, even if its only pair has a closer tie" {
  people = [
    Entry { name: "Gran" },
    Entry { name: "Bea", parents: ["Gran"] },
    Entry { name: "Cy", parents: ["Bea"], adoptive_parents: ["Gran"] },
  ]

  spot = Spot { focus: :shape(Term { role: :ancestor(2) }), origin: Pair { subject: 3, other: 1 } }
  up = [Hop { from: 3, way: :parent, to: 2 }, Hop { from: 2, way: :parent, to: 1 }]
  expect practiced(people, spot, none).hops == up
  expect practiced(people, spot, Term { role: :ancestor(3) }).hops == up
  expect practiced(people, spot, Term { role: :ancestor(1) }).stage == :right
}

test "“aunt” counts toward either shape, for someone who's an aunt both ways" {
  people = [
    Entry { name: "Al", parents: ["Gran"], partners: ["Bo"] },
    Entry { name: "Bo", parents: ["Nan"] },
    Entry { name: "Cy", parents: ["Ma", "Pa"] },
    Entry { name: "Ma", parents: ["Gran"] },
    Entry { name: "Pa", parents: ["Nan"] },
    Entry { name: "Gran" },
    Entry { name: "Nan" },
  ]

  focus: Focus = :shape(Term { role: :aunt(1), bond: each(Bond.full, Bond.in_law) })
  var session = Session(Roster { people }.family(), each(0..4))
  session.practice(Spot { focus, origin: Pair { subject: 4, other: 5 } })
  role = session.opened().tie.term(session.family.tree).role
  expect session.play(:name(Term { role }))?.practiced == focus
}

test "a couple's link is practiced on that link, even if the two are cousins" {
  people = [
    Entry { name: "Al", parents: ["Cy"], partners: ["Bo"] },
    Entry { name: "Bo", parents: ["Di"] },
    Entry { name: "Cy", parents: ["Gran"] },
    Entry { name: "Di", parents: ["Gran"] },
    Entry { name: "Gran" },
  ]

  hop = Hop { from: 1, way: :partner, to: 2 }
  spot = Spot { focus: :link(hop), origin: Pair { subject: 1, other: 2 }, streak: 2 }
  expect practiced(people, spot, none).hops.any(asked => asked == hop or asked == hop.reversed())
}

fn Session.opened(self) -> Round {
  :relation(played) = @exercise else panic("a whole question was asked")
  played
}

test "in any family, a shape is practiced on that shape, and elsewhere if it can be" (seed: Int) {
  family = samples.grown(seed)
  var pairs_by_shape = Map<Focus, Set<(Id, Id)>>()
  for one in family.ids() {
    for other in family.ids() {
      for tie in ties.between(family.tree, one, other) {
        shape = progress.on_shape(tie.term(family.tree))
        pairs_by_shape.get_or_insert(shape, Set()).add((min(one, other), max(one, other)))
      }
    }
  }

  var session = Session(family, seed)
  for focus, pairs in pairs_by_shape {
    (subject, other) = pairs.keys()[0]
    expect questions.can_practice(family, focus)
    session.practice(Spot { focus, origin: Pair { subject, other } })
    played = session.opened()
    expect progress.on_shape(played.tie.term(family.tree)) == focus
    is_same_pair = [played.subject, played.other].sorted() == [subject, other]
    expect is_same_pair == (pairs.size == 1)
    expect session.play(:name(played.tie.term(family.tree)))?.practiced == focus
  }
}

// What a family would say for this term. It goes by the English, where the code goes by the Term.
fn sayings(term: Term) -> List<Text> {
  full = words.for_term(term, :female)
  short = full.replace("aunt by marriage", "aunt").replace("niece by marriage", "niece")
  [full, short]
}

test "in any family, just what a family would say is accepted, and it mends the shape in practice" (
  seed: Int,
) {
  family = samples.grown(seed)
  var session = Session(family, seed)
  found = ties_of_person_1(family)
  for focus in Set.of(found.map(tie => progress.on_shape(tie.term(family.tree)))) {
    session.practice(Spot { focus, origin: Pair { subject: 1, other: 1 } })
    opened = copy session.opened()
    truth = opened.tie.term(family.tree)
    accepted = ties.distinct(family.tree, opened.subject, opened.other)
      .flat_map(tie => sayings(tie.term(family.tree)))
    for bond in Bond.all {
      given = Term { ..truth, bond }
      said = words.for_term(given, :female)
      var answered = copy session
      outcome = answered.play(:name(given))
      expect (outcome?.is_right == true) == accepted.has(said)
      expect (outcome?.practiced == focus) == sayings(truth).has(said)
    }
  }
}

test "in any family, a link's whole question asks for that link" (seed: Int) {
  family = samples.grown(seed)
  var session = Session(family, seed)
  for hop in trace.hops_from(family.tree, 1) + trace.hops_from(family.tree, 2) {
    focus = progress.on_link(hop)
    session.practice(Spot { focus, origin: Pair { subject: hop.from, other: hop.to }, streak: 2 })
    var knowing = copy session
    expect knowing.play(:name(session.opened().tie.term(family.tree)))?.practiced == focus
    _ = session.play(:name(none))
    expect session.opened().hops.map(progress.on_link).has(focus)
  }
}

test "in any family, just the links that were missed are listed, and the shape if it was miscounted" (
  seed: Int,
  misses: List<Bool>,
  counts_well: Bool,
) {
  var session = Session(samples.grown(seed), seed), scores = Progress {}, expected = Set<Focus>()
  session.next([])

  // No sample family is deep enough for this to be true.
  wrong = Term { role: :cousin(20, 0) }
  session.score(:name(wrong), edit scores)
  for at, hop in copy session.opened().hops {
    is_missed = misses.get(at) == true
    if is_missed { expected.add(progress.on_link(hop)) }
    picked = session.choices.first_where(id => (id == hop.to) != is_missed)
    expect scores.asked == 0
    session.score(:pick(picked), edit scores)
  }

  truth = session.opened().tie.term(session.family.tree)
  if expected.is_empty() or not counts_well { expected.add(progress.on_shape(truth)) }
  session.score(:name(if counts_well { truth } else { wrong }), edit scores)
  expect scores.asked == 1 and scores.right == 0
  expect Set.of(scores.spots.map(spot => spot.focus)) == expected
}

test "a weak spot comes back at every third question" {
  var scores = Progress {}
  var session = slip_up(edit scores), reviews = List<Int>()
  for _ in 0..6 {
    session.next(scores.spots)
    if session.focus is not none { reviews.push(session.number) }
  }

  expect reviews == [3, 6]
}

test "a review keeps its turn in the roll call, and comes just after a question that interrupts" {
  var scores = Progress {}
  var session = slip_up(edit scores), kinds = ""
  for deed in "nnnnnninn".chars {
    if deed == 'i' {
      session.interrupt(id("Theo"))
    } else {
      session.next(scores.spots, called: id("Theo"))
    }

    expect session.is_roll_call == (session.focus is none)
    kinds.add(if session.is_roll_call { "c" } else { "r" })
  }

  expect kinds == "crccrccrc"
  session.next(scores.spots)
  session.interrupt(none)
  expect session.focus is none and not session.is_roll_call
  session.next(scores.spots)
  expect session.focus is not none
}

type Press = finish | go_on | change_family | practice | switch

test "whatever is edited or left unfinished, every third question that's finished is a review" (
  presses: List<Press>,
) {
  var scores = Progress {}
  var session = slip_up(edit scores)

  // The list is kept as it is, so that there's always a weak spot.
  spots = copy scores.spots

  // The ordinary questions since the last practice. Each use of the switch may add one.
  var in_a_row = 1, allowed = 2, is_undisturbed = false, asked_for = 0
  for press in presses {
    is_over = session.outcome() is not none
    match press {
      :finish => if not is_over {
        session.answer_well(edit scores)
        if session.focus is none {
          in_a_row += 1
          expect in_a_row <= allowed
        } else {
          // Nor does an edit bring a review early. Practice that's asked for is extra.
          expect not is_undisturbed or in_a_row == 2
          (in_a_row, allowed, is_undisturbed) = (0, 2, session.number != asked_for)
        }
      }
      :go_on => if is_over { session.next(spots) }
      :change_family => {
        session.change_family(lindqvists)
        session.next(spots)
      }
      :practice => {
        session.practice(spots[0])
        (is_undisturbed, asked_for) = (false, session.number)
      }
      :switch => {
        session.interrupt(none)
        (allowed, is_undisturbed) = (allowed + 1, false)
      }
    }
  }
}

test "a family with no links has nothing to ask" {
  var session = Session(Family(), 1)
  session.next([])
  expect session.exercise is :nothing and session.play(:name(none)) is none
}

type Few = Int where 1 <= it <= 7
type Small = Int where 0 <= it <= 3
type Deed = answer_well | give_up | guess(Small, Small) | pick(Few) | next | practice

// Whatever is on screen can be worded and drawn, and the choices have just one right answer.
fn Session.check_screen(self) {
  if @hop() is some(hop) {
    expect @choices.filter(id => hop.is_met_by(@family.tree, id)) == [hop.to]
  }

  :relation(played) = @exercise else return
  expect not working.steps(@family, played.tie).is_empty()
  expect ladder.of(@family, played.tie, played.lines(@family.tree), played.climbed, true).stops.size
    >= 2
  if played.miscount is some(miscount) {
    expect advice.on_miscount(@family, played.tie, miscount) != ""
  }
}

test "any family can be drilled in any way" (
  links: List<samples.Drawn>,
  couples: List<samples.Drawn>,
  deeds: List<Deed>,
) {
  var session = Session(samples.tangled(7, links, couples), deeds.size), scores = Progress {}
  session.next([])
  for deed in deeds {
    match deed {
      :answer_well => session.answer_well(edit scores)
      :give_up =>
        session.score(if session.hop() is none { :name(none) } else { :pick(none) }, edit scores)
      :guess(one, other) =>
        session.score(:name(Term { role: terms.role_for(one, other) }), edit scores)
      :pick(person) => session.score(:pick(person), edit scores)
      :next => session.next(scores.spots)
      :practice => if scores.spots.last() is some(spot) { session.practice(spot) }
    }

    has_links =
      not session.family.tree.links.is_empty() or not session.family.tree.couples.is_empty()
    expect (session.exercise is not :nothing) == has_links
    expect scores.asked <= session.number
    session.check_screen()
  }
}
