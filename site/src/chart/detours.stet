// A tree's lines as they go round the tags, through a lane in each row that they pass.
import ../kinship/tree { Id, Link }
import ./cards { card_height }
import ./curves
import ./lanes
import ./plan { Plan }
import ./points { Point }

// A detour runs straight for this far above and below a row of tags, and so for `passing` from the
// row's middle.
const stub = 6.0
const passing = card_height / 2.0 + stub

// A couple's detour leaves a tag this far from its middle. Its arch fits above the top row.
const shoulder_width = 28.0
const lift = 36.0

// Lines that may share a lane: those to the children of one parent or one couple, or a couple's
// own.
type Strand = children(Id, Id, is_adoptive: Bool) | couple(upper: Id, lower: Id)

// One line's way down. It needs a lane in each row from `first_row` to the one above `to`.
data Passage { strand: Strand, from: Id, first_row: Int, to: Id }

// The offset at which each strand passes through each row.
pub type Detours { pub readonly offsets: Map<(Strand, Int), F64> }

// Gives each line a lane through every row that it passes, as near to its straight way as is free.
pub fn Detours.new(plan: Plan) -> Detours {
  var offsets = Map<(Strand, Int), F64>()
  var rows = List.filled_by(plan.rows(), row => {
    lanes.among(plan.family.ids().filter(id => plan.row(id) == row).map(id => plan.offset(id)))
  })

  passages = plan.family.tree.links.map(link => link_passage(plan, link))
    + plan.family.tree.couples.map(couple => couple_passage(plan, couple.first, couple.second))
  for Passage { strand, from, first_row, to } in passages {
    var x = plan.offset(from)
    for row in first_row..plan.row(to) {
      wanted = x + (plan.offset(to) - x) / F64(plan.row(to) - row + 1)
      x = offsets.get((strand, row)) else rows[row].reserve(wanted)
      offsets[(strand, row)] = x
    }
  }

  Detours { offsets }
}

// How far the outermost lane is from the picture's middle.
pub fn Detours.reach(self) -> F64 { @offsets.values().map(lane => lane.abs()).max() else 0.0 }

// Continues a path from the link's fork to the top of the child's tag.
pub fn Detours.down_from(self, fork: Point, plan: Plan, link: Link) -> Text {
  descent(fork, @stops(plan, link_passage(plan, link)), plan.top_of(link.child))
}

// It meets both partners' tags at the top and off center, so it isn't taken for a line from a
// parent.
pub fn Detours.between(self, plan: Plan, one: Id, other: Id) -> Text {
  passage = couple_passage(plan, one, other)
  stops = @stops(plan, passage)
  (from, to) = (plan.point(passage.from), plan.point(passage.to))
  start = shoulder(from, stops.first() else to)
  end = shoulder(to, stops.last() else from)
  (risen, above_end) = (start.moved(0.0, -stub), end.moved(0.0, -stub))
  landing = stops.first()?.moved(0.0, -passing) else above_end
  over = "M {start.written()} L {risen.written()} {curves.arch(risen, landing, lift).written()}"
  first = stops.first() else return "{over} L {end.written()}"
  "{over} {descent(first, stops[1..], end)}"
}

fn link_passage(plan: Plan, link: Link) -> Passage {
  fellow = plan.fellow_parent(link) else link.parent
  is_adoptive = plan.family.is_adoptive(link)
  Passage {
    strand: :children(min(link.parent, fellow), max(link.parent, fellow), is_adoptive),
    from: link.parent,
    first_row: plan.row(link.parent) + 1,
    to: link.child,
  }
}

// It leaves the upper partner's tag by the top, so it has their own row to pass too.
fn couple_passage(plan: Plan, one: Id, other: Id) -> Passage {
  (upper, lower) = if (plan.row(one), one) < (plan.row(other), other) {
    (one, other)
  } else {
    (other, one)
  }

  Passage { strand: :couple(upper, lower), from: upper, first_row: plan.row(upper), to: lower }
}

// Where a line is at the middle of each row that it passes.
fn Detours.stops(self, plan: Plan, passage: Passage) -> List<Point> {
  List.filled_by(plan.row(passage.to) - passage.first_row, i => {
    row = passage.first_row + i
    lane =
      @offsets.get((passage.strand, row)) else panic("each line has a lane in the rows it passes")
    plan.point_at(lane, row)
  })
}

// The place on top of a tag that's on the side of `toward`.
fn shoulder(tag: Point, toward: Point) -> Point {
  tag.moved(if toward.x < tag.x { -shoulder_width } else { shoulder_width }, -card_height / 2.0)
}

// Continues a path down through `first` and each of the other stops, to the top of a tag. It runs
// straight through each row, and bends only in the gaps between rows, where there are no tags.
fn descent(first: Point, stops: [Point], end: Point) -> Text {
  var below = first.moved(0.0, passing), path = "L {below.written()}"
  for stop in stops {
    path.add(" {curves.slope(below, stop.moved(0.0, -passing)).written()}")
    below = stop.moved(0.0, passing)
    path.add(" L {below.written()}")
  }

  "{path} {curves.slope(below, end.moved(0.0, -stub)).written()} L {end.written()}"
}
