// Chooses whom to ask about.
import random { Rng }
import ../chart/generations
import ../kinship/family { Family }
import ../kinship/terms { Term }
import ../kinship/ties { Side, Tie }
import ../kinship/trace { Hop, Way }
import ../kinship/tree { Id, Tree }
import ./progress { Focus, Pair }
import ./shapes { candidates, has_shape, is_so }

const decoy_count = 5

fn is_recent(pair: Pair, recent: [Pair]) -> Bool { recent.has(pair) or recent.has(pair.reversed()) }

fn shuffled<T: Copy>(items: [T], edit rng: Rng) -> List<T> {
  claim is_permutation(result, items)

  var mixed: List<T> = items
  rng.shuffle(edit mixed)
  mixed
}

// A question about `anchor`, or about someone else if none of their relatives is coming. It returns
// none only if no two people who are coming are related.
pub fn fresh(family: Family, anchor: Id?, recent: [Pair], edit rng: Rng) -> Pair? {
  claim if result is some(pair) {
    family.is_coming(pair.subject) and family.is_coming(pair.other)
  }

  for other in shuffled(family.coming(), edit rng).sorted_by(id => id != anchor) {
    pair = about_relative(family, other, recent, edit rng) else continue
    return if rng.chance(0.25) { pair.reversed() } else { pair }
  }

  none
}

// The term is drawn before the person, so a dozen first cousins don't crowd out the one great-aunt.
fn about_relative(family: Family, other: Id, recent: [Pair], edit rng: Rng) -> Pair? {
  related = family.coming().filter_map(subject => {
    tie = try ties.distinct(family.tree, subject, other).first()
    (tie.term(family.tree), Pair { subject, other })
  })

  unasked = related.filter(((_, pair)) => not is_recent(pair, recent))
  pool = if unasked.is_empty() { related } else { unasked }
  weights = pool.map(((term, _)) => interest(term) / F64(pool.count(each => each.0 == term)))
  pool[try rng.weighted(weights)].1
}

// Cousins are what the drill is for, and hardly anyone needs to practice "mother".
fn interest(term: Term) -> F64 {
  match (term.role, term.bond) {
    (:cousin(_, _), :full | :half) => 6.0
    (:partner | :sibling | :ancestor(1) | :descendant(1), :full) => 0.3
    (:aunt(_) | :niece(_), :full | :half) => 2.0
    else => 1.0
  }
}

// Whether the family still has something to ask about this. It may have been edited since.
pub fn can_practice(family: Family, focus: Focus) -> Bool {
  claim if focus is :link(hop) { result == hop.holds(family.tree) }

  // No shape that's in the family goes unpracticed.
  claim if focus is :shape(term) and focus == progress.on_shape(term) {
    result == any pair: Pair { has_shape(family.tree, pair, term) }
  }

  match focus {
    :link(hop) => hop.holds(family.tree)
    :shape(term) => candidates(family, term).any(pair => has_term(family.tree, pair, term))
  }
}

// The closest of a pair's ties that practices this. They may have a closer one that doesn't.
pub fn tie_for(tree: Tree, pair: Pair, focus: Focus) -> Tie? {
  claim if result is some(tie) {
    ties.is_tie(tree, pair.subject, pair.other, tie) and practices(tree, tie, focus)
  }

  claim if focus is :shape(term) and has_shape(tree, pair, term) { result is not none }
  claim if focus is :link(hop) and are_its_ends(tree, pair, hop) { result is not none }

  if focus is :link(hop) {
    proof a_link_is_a_tie(tree, pair, hop)
  }

  // With `first_where`, the proof wouldn't know that each call returns.
  found = ties.distinct(tree, pair.subject, pair.other)
  found[try found.map(tie => practices(tree, tie, focus)).find(true)]
}

pub fn practices(tree: Tree, tie: Tie, focus: Focus) -> Bool {
  claim if focus is :link(hop)
      and ties.is_tie(tree, hop.to, hop.from, tie)
      and tie.term(tree) == term_for(hop.way) {
    result
  }

  match focus {
    :shape(term) => tie.term(tree) == term or tie.term(tree) == term.reversed()
    :link(hop) =>
      trace.for_practice(tree, tie).hops().any(asked => asked == hop or asked == hop.reversed())
  }
}

// Two people who have this shape, as far from `origin` as the family allows. If it has no others,
// they're the same two in reverse.
pub fn of_shape(family: Family, term: Term, origin: Pair, recent: [Pair], edit rng: Rng) -> Pair? {
  claim if result is some(pair) { has_shape(family.tree, pair, term) }
  claim (result is not none) == can_practice(family, :shape(term))

  // It goes back to the same two only if nobody else has the shape.
  claim if result is some(pair)
      and (pair == origin or pair == origin.reversed())
      and progress.on_shape(term) == :shape(term) {
    every other: Pair {
      other == origin or other == origin.reversed() or not has_shape(family.tree, other, term)
    }
  }

  pairs = candidates(family, term)
  ranked = shuffled(pairs, edit rng).sorted_by(
    pair => (
      pair.has_same_people(origin),
      is_recent(pair, recent),
      origin.has(pair.subject) or origin.has(pair.other),
    )
  )

  var found = ranked.first_where(
    pair => has_only_term(family.tree, pair, term) and not pair.has_same_people(origin)
  )
  if found is none {
    found = ranked.first_where(pair => has_term(family.tree, pair, term))
  }

  pair = try found
  proof shapes.a_shape_is_the_same_in_reverse(family.tree, pair, term)
  if pair.has_same_people(origin) {
    // The origin is ranked last, so no other pair has the term.
    prove every other in ranked {
      other.has_same_people(origin) or not is_so(family.tree, other, term)
    }

    prove every other in pairs {
      other == origin or other == origin.reversed() or not is_so(family.tree, other, term)
    }

    return (recent.last_where(each => each.has_same_people(origin)) else origin).reversed()
  }

  if rng.chance(0.5) { pair.reversed() } else { pair }
}

fn has_term(tree: Tree, pair: Pair, term: Term) -> Bool {
  claim result == is_so(tree, pair, term)

  ties.is_true(tree, pair.subject, pair.other, term)
}

// If two people are related in a second way, an answer about them may not practice the first.
fn has_only_term(tree: Tree, pair: Pair, term: Term) -> Bool {
  claim if result { is_so(tree, pair, term) }

  found = ties.between(tree, pair.subject, pair.other)
  not found.is_empty() and found.all(tie => tie.term(tree) == term)
}

// Two people whose closest tie runs through this link, and through others too if it can.
pub fn through(family: Family, hop: Hop, recent: [Pair], edit rng: Rng) -> Pair {
  claim if hop.holds(family.tree) { tie_for(family.tree, result, :link(hop)) is not none }

  starts = [hop.from] + family.tree.children(hop.from)
  pairs = starts
    .flat_map(subject => family.ids().map(other => Pair { subject, other }))
    .flat_map(pair => [pair, pair.reversed()])
  ranked = shuffled(pairs, edit rng).sorted_by(pair => is_recent(pair, recent))
  ranked.first_where(pair => runs_through(family.tree, pair, hop))
    else Pair { subject: hop.to, other: hop.from }
}

fn runs_through(tree: Tree, pair: Pair, hop: Hop) -> Bool {
  tie = ties.distinct(tree, pair.subject, pair.other).first() else return false
  hops = trace.for_practice(tree, tie).hops()
  hops.size > 1 and (hops.has(hop) or hops.has(hop.reversed()))
}

spec fn are_its_ends(tree: Tree, pair: Pair, hop: Hop) -> Bool {
  hop.holds(tree) and pair.subject == hop.to and pair.other == hop.from
}

// What the far end of a hop is to the near one.
spec fn term_for(way: Way) -> Term {
  match way {
    :parent => Term { role: :ancestor(1) }
    :child => Term { role: :descendant(1) }
    :partner => Term { role: :partner }
  }
}

// The two ends of a link are related by it, so there's always a question to fall back on.
proof fn a_link_is_a_tie(tree: Tree, pair: Pair, hop: Hop) {
  claim if are_its_ends(tree, pair, hop) { is_so(tree, pair, term_for(hop.way)) }

  subject = Side {
    person: hop.to,
    line: if hop.way == :child { [hop.to, hop.from] } else { [hop.to] },
  }

  other = Side {
    person: hop.from,
    line: if hop.way == :parent { [hop.from, hop.to] } else { [hop.from] },
  }

  prove if hop.holds(tree) { ties.is_tie(tree, hop.to, hop.from, Tie { subject, other }) }
}

// The names to choose from for a hop. Just one is right, and the rest are of the same generation
// where the family has enough.
pub fn choices(family: Family, hop: Hop, edit rng: Rng) -> List<Id> {
  claim result.has(hop.to)
  claim every id in result {
    id == hop.to or not (Hop { ..hop, to: id }).holds(family.tree)
  }

  rows = generations.of(family.tree, family.ids())
      .first_where(part => part.any(row => row.has(hop.to)))
    else []
  wrong = family.ids().filter(id => id != hop.from and not hop.is_met_by(family.tree, id))
  ranked = shuffled(wrong, edit rng).sorted_by(
    id => (
      (row_of(rows, id) - row_of(rows, hop.to)).abs(),
      family.person(id).gender != family.person(hop.to).gender,
    )
  )

  shuffled(ranked[..min(decoy_count, ranked.size)] + [hop.to], edit rng)
}

// Someone from another part of the family counts as being in a row of their own, far below.
fn row_of(rows: [List<Id>], person: Id) -> Int {
  rows.find_where(row => row.has(person)) else (2 * rows.size)
}
