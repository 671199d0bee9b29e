import ../kinship/finders { first_tie, ties_of_person_1 }
import ../kinship/invented { lindqvists }
import ../kinship/samples
import ../kinship/terms { Term }

const half_sibling = Term { role: :sibling, bond: :half }

fn ladder_for(subject: Str, other: Str, known: Size? = none) -> Ladder {
  tie = first_tie(lindqvists, subject, other)
  of(lindqvists, tie, trace.for_practice(lindqvists.tree, tie), known, known is none)
}

// The ladder of someone who called them half siblings.
fn climbing(subject: Str, other: Str, known: Size? = none) -> Ladder {
  tie = first_tie(lindqvists, subject, other)
  of(lindqvists, tie, trace.for_asking(lindqvists.tree, tie, half_sibling), known, false)
}

// Each tag's name and row, from left to right.
fn Ladder.tags(self) -> Text {
  stops = @stops.sorted_by(stop => (stop.at.x.to_int() else 0, stop.at.y.to_int() else 0))
  stops
    .map(
      stop => "{stop.person.map(person => lindqvists.name(person)) else "?"}{(stop.at.y / step_height).to_fixed(0)}"
    )
    .join(" ")
}

test "rungs give the degree, and what hangs below gives the removal" {
  ladder = ladder_for("Rosa", "Ben")
  expect ladder.tags() == "Hugo1 Carmen2 Rosa3 Alma0 Otto0 Pearl1 June2 Nora3 Ben4"
  expect ladder.labels.map(label => label.text)
    == ["siblings", "first cousins", "second cousins", "once removed"]
  expect ladder.rails.filter_map(rail => rail.step) == [1, 2, 3, 1, 2, 3, 4]
}

test "a climb shows only as far as it has gone" {
  expect ladder_for("Rosa", "Ben", known: 1).tags() == "?1 Carmen2 Rosa3 Ben4"
  expect ladder_for("Rosa", "Ben", known: 3).tags() == "Alma0 Hugo1 Carmen2 Rosa3 ?3 Ben4"
}

test "no rail points to the partner who's being asked for" {
  expect ladder_for("Jo", "Rosa", known: 0).rails.is_empty()
  expect ladder_for("Omar", "Finn", known: 2).rails.size == 2
  expect ladder_for("Omar", "Finn").rails.size == 3
}

test "half siblings' other parents appear as they're asked for, and aren't steps to count" {
  expect ladder_for("Finn", "Lucy", known: 1).tags() == "Theo0 Finn1 ?0 Lucy1"
  expect ladder_for("Finn", "Lucy", known: 2).tags() == "?0 Finn1 Theo0 Lucy1"
  expect ladder_for("Finn", "Lucy", known: 3).tags() == "Gail0 Finn1 Theo0 ?0 Lucy1"
  expect ladder_for("Finn", "Lucy").tags() == "Gail0 Finn1 Theo0 Kim0 Lucy1"
  expect ladder_for("Finn", "Lucy").rails.map(rail => rail.step) == [1, 1, none, none]
  expect ladder_for("Omar", "Lucy", known: 2).tags() == "Omar1 Kim0 ?0 Lucy1"
}

test "direct lines, in-laws and stepsiblings have ladders too" {
  expect ladder_for("June", "Ben").tags() == "June0 Nora1 Ben2"
  expect ladder_for("June", "Ben").labels.map(label => label.text) == ["daughter", "grandson"]
  expect ladder_for("Kim", "Finn").tags() == "Kim0 Theo0 Finn1"
  expect ladder_for("Kim", "Ben").tags() == "Kim1 Theo1 Sam0 June0 Nora1 Ben2"
  expect ladder_for("Omar", "Finn").tags() == "Kim0 Omar1 Theo0 Finn1"
}

test "in any family, a ladder draws the links that were climbed, and any other leads to a blank" (
  seed: Int,
) {
  family = samples.grown(seed)
  for tie in ties_of_person_1(family) {
    whole = trace.for_practice(family.tree, tie)
    hops = whole.hops()
    for known in 0..=hops.size {
      ladder = of(family, tie, whole, known, false)
      expect ladder.rails.filter(rail => rail.is_known).map(rail => rail.hop) == hops[..known]
      expect ladder.rails.size - known == ladder.stops.count(stop => stop.person is none)

      told = [tie.subject.person, tie.other.person] + hops[..known].map(hop => hop.to)
      if known < hops.size {
        expect ladder.stops.filter_map(stop => stop.person).all(person => told.has(person))
      }
    }
  }
}

test "a stepchild's other parent, and a plain sibling's, appear as they're asked for" {
  expect climbing("Kim", "Finn", known: 2).tags() == "Kim0 Theo0 Finn1 ?0"
  expect climbing("Finn", "Kim").tags() == "Gail0 Theo0 Finn1 Kim0"
  expect climbing("Omar", "Finn").tags() == "Kim0 Omar1 Theo0 Finn1 Gail0"
  expect climbing("Ben", "Maya", known: 2).tags() == "?0 Nora0 Ben1 Dev0 Maya1"
  expect climbing("Ben", "Maya", known: 3).tags() == "Nora0 Ben1 Dev0 Maya1 ?0"
  expect climbing("Ben", "Maya") == ladder_for("Ben", "Maya", known: 2)
}

test "in any family, a ladder gives away no parent that's still to be asked for, and has room for all" (
  seed: Int,
) {
  family = samples.grown(seed)
  for tie in ties_of_person_1(family) {
    whole = trace.for_asking(family.tree, tie, half_sibling)
    hops = whole.hops()
    for known in 0..=hops.size {
      ladder = of(family, tie, whole, known, false)
      people = ladder.stops.filter_map(stop => stop.person)
      told = [tie.subject.person, tie.other.person] + hops[..known].map(hop => hop.to)
      expect told.all(person => people.has(person))
      expect known == hops.size or people.all(person => told.has(person))
      expect ladder.rails.all(rail => rail.is_known == hops[..known].has(rail.hop))
      if hops[known..].any(hop => whole.shared.has(hop.to)) {
        expect ladder.crown_width is none and ladder.stops.all(stop => stop.part != :shared)
      }

      for stop in ladder.stops {
        expect stop.at.x.abs() + card_width / 2.0 < ladder.half_width
        expect ladder.stops.count(
          each => each.at.y == stop.at.y and (each.at.x - stop.at.x).abs() < card_width
        ) == 1
      }
    }
  }
}

test "in any family, a label is a true term for those whom it's beside" (seed: Int) {
  family = samples.grown(seed)
  for tie in ties_of_person_1(family) {
    (shorter, longer) = (tie.shorter(), tie.longer())
    for i, label in labels(family, tie) {
      if label.text.ends_with("removed") { continue }
      beside_it = longer.line[longer.steps() - (i + 1)]
      across = shorter.line[max(shorter.steps() - (i + 1), 0)]
      said = if label.is_rung { label.text.strip_suffix("s") else "" } else { label.text }
      expect family.words_for(beside_it, across).has(said.replace("half sibling", "half-sibling"))
    }
  }
}
