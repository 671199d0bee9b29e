// The ladder: two people's lines side by side, rising to their shared ancestors. Its rungs join
// those of one generation, which is where a degree comes from, and what hangs below is the removal.
import ../kinship/family { Family }
import ../kinship/terms { Bond, Term }
import ../kinship/ties { Side, Tie }
import ../kinship/trace { Hop, Part, Trace }
import ../kinship/tree { Id }
import ../kinship/words
import ./cards { card_height, card_width }
import ./curves
import ./points { Point }

pub const step_height = 122.0

// How far each line is from the middle, and how far apart two tags are that stand side by side.
const reach = 122.0
const beside = card_width + 16.0

// From the middle of the outermost tag to the picture's edge.
const room_outside = card_width / 2.0 + 28.0

// A stop with no person is the one that's being asked for.
pub data Stop { at: Point, person: Id?, part: Part }

// Only a known hop up a line is a step to count.
pub data Rail { path: Text, hop: Hop, is_subjects: Bool, is_known: Bool, middle: Point, step: Int? }

pub data Label { at: Point, text: Text, is_rung: Bool }

pub data Ladder {
  half_width: F64,
  rows: Int,
  stops: List<Stop> = [],
  rails: List<Rail> = [],
  labels: List<Label> = [],
  // How wide the box round the shared ancestors is, if they've been reached.
  crown_width: F64? = none,
}

// The ladder after `known` hops of the `whole` trace, with a blank tag for the next, or else with
// all of them. The labels give away the term.
pub fn of(family: Family, tie: Tie, whole: Trace, known: Size?, has_labels: Bool) -> Ladder {
  count = known else whole.hops().size
  (shown, drawn) = (whole.up_to(count), whole.up_to(count + 1))
  is_married = tie.subject.is_by_marriage() or tie.other.is_by_marriage()
  var ladder = Ladder {
    half_width: reach + room_outside + if is_married { beside } else { 0.0 },
    rows: max(tie.subject.steps(), tie.other.steps()) + 1,
  }

  ladder.add_line(tie, shown, drawn, is_subjects: true)
  ladder.add_line(tie, shown, drawn, is_subjects: false)
  if not shown.shared.is_empty() { ladder.add_crown(shown) }
  ladder.add_other_parents(tie, shown, drawn, is_subjects: true)
  ladder.add_other_parents(tie, shown, drawn, is_subjects: false)
  if has_labels { ladder.labels = labels(family, tie) }
  ladder
}

fn is_direct(tie: Tie) -> Bool { (tie.subject.steps() == 0) != (tie.other.steps() == 0) }

// Once the ancestors are reached, the two lines close in on them.
fn point_on(tie: Tie, shown: Trace, sign: F64, row: Int) -> Point {
  is_in_middle = not shown.shared.is_empty() and (row == 0 or is_direct(tie))
  Point { x: if is_in_middle { 0.0 } else { sign * reach }, y: F64(row) * step_height }
}

// `drawn` is what's `shown`, and the hop that's being asked for.
fn Ladder.add_line(edit self, tie: Tie, shown: Trace, drawn: Trace, is_subjects: Bool = true) {
  side = if is_subjects { tie.subject } else { tie.other }
  sign = if is_subjects { -1.0 } else { 1.0 }
  var row: Int = side.steps()
  var at = point_on(tie, shown, sign, row)
  if side.is_by_marriage() { at = at.moved(sign * (beside + 16.0), 0.0) }
  @add_stop(shown, at, side.person)
  for i, hop in drawn.line_of(is_subjects) {
    if hop.way == :parent { row -= 1 }
    crosses_over = hop.way == :partner and not side.is_by_marriage()
    is_known = i < shown.line_of(is_subjects).size

    // The other line's top is already drawn, so a rail to it would give the answer away.
    if crosses_over and not is_known { return }
    next = point_on(tie, shown, if crosses_over { -sign } else { sign }, row)
    step = if hop.way == :parent and is_known { some(side.steps() - row) } else { none }
    middle = at.halfway_to(next)
    @rails.push(Rail { path: path(at, next), hop, is_subjects, is_known, middle, step })
    if not crosses_over {
      @add_stop(shown, next, if is_known { hop.to } else { none })
    }

    at = next
  }
}

// Other parents stand in the top row, outward from those at whom the lines end.
fn Ladder.add_other_parents(
  edit self,
  tie: Tie,
  shown: Trace,
  drawn: Trace,
  is_subjects: Bool = true,
) {
  sign = if is_subjects { -1.0 } else { 1.0 }
  child = point_on(tie, shown, sign, 1)
  var out = reach
    + beside * if shown.shared.is_empty() { 1.0 } else { F64(shown.shared.size - 1) / 2.0 }
  for i, hop in drawn.other_parents_of(is_subjects) {
    // The child's own line already leads to everyone in the crown.
    if shown.shared.has(hop.to) { continue }
    is_known = i < shown.other_parents_of(is_subjects).size
    var parent = Point { x: sign * out, y: 0.0 }
    if is_known
        and @stops.first_where(stop => stop.person == hop.to and stop.at.y == 0.0) is some(placed) {
      parent = placed.at
    } else {
      @add_stop(shown, parent, if is_known { hop.to } else { none })
      @half_width = max(@half_width, out + room_outside)
      out += beside
    }

    middle = child.halfway_to(parent)
    @rails.push(Rail { path: path(child, parent), hop, is_subjects, is_known, middle, step: none })
  }
}

// Whoever is at the very top in the middle is left to `add_crown`.
fn Ladder.add_stop(edit self, shown: Trace, at: Point, person: Id?) {
  if at == (Point { x: 0.0, y: 0.0 }) { return }
  @stops.push(Stop { at, person, part: person.map(id => shown.part_of(id)) else :plain })
}

fn Ladder.add_crown(edit self, shown: Trace) {
  count = F64(shown.shared.size)
  for i, person in shown.shared {
    at = Point { x: (F64(i) - (count - 1.0) / 2.0) * beside, y: 0.0 }
    @stops.push(Stop { at, person, part: shown.part_of(person) })
  }

  @crown_width = count * beside + 4.0
  @half_width = max(@half_width, count * beside / 2.0 + 8.0)
}

fn path(from: Point, to: Point) -> Text {
  if from.y == to.y { return "M {from.written()} L {to.written()}" }
  start = from.moved(0.0, -card_height / 2.0)
  "M {start.written()} {curves.slope(start, to.moved(0.0, card_height / 2.0)).written()}"
}

fn labels(family: Family, tie: Tie) -> List<Label> {
  if tie.subject.top() != tie.other.top() { return [] }
  shorter = tie.shorter().steps()
  longer = tie.longer()
  sign = if tie.subject.steps() > shorter { 1.0 } else { -1.0 }
  bond = tie.bond_of_lines(family.tree)
  half = if bond == :half { "half " } else { "" }
  var found = List<Label>()
  for row in 1..=longer.steps() {
    y = F64(row) * step_height
    if row <= shorter {
      level = if row == 1 { "siblings" } else { "{words.ordinal(row - 1)} cousins" }
      found.push(Label { at: Point { x: 0.0, y }, text: half + level, is_rung: true })
    } else {
      // "Half-niece" is longer than "niece", so it stands further from its tag.
      aside = if shorter == 1 and bond == :half { 30.0 } else { 10.0 }
      x = if shorter == 0 { reach } else { sign * aside }
      found.push(Label {
        at: Point { x, y },
        text: overhang(family, longer, row, shorter, bond),
        is_rung: false,
      })
    }
  }

  found
}

// What the person in this row of the longer line is to the one at the foot of the shorter.
fn overhang(family: Family, longer: Side, row: Size, shorter: Size, bond: Bond) -> Text {
  if shorter >= 2 { return "{words.times(row - shorter)} removed" }
  person = family.person(longer.line[longer.steps() - row])
  words.for_term(Term { role: terms.role_for(row, shorter), bond }, person.gender)
}
