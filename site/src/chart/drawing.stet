// Turns a layout into the points and paths of a picture.
import ../kinship/family { Family }
import ../kinship/tree { Id, Link }
import ./cards { card_height }
import ./curves { Curve }
import ./lanes
import ./layout { Layout }
import ./points { Point }

pub const row_height = 156.0

const column_width = 108.0
const margin = 12.0

// A small family is drawn in the middle of this much room, so that its cards don't become huge.
const least_width = 720.0

// A detour runs straight for this far above and below a row of tags, and so for `passing` from the
// row's middle.
const stub = 6.0
const passing = card_height / 2.0 + stub

// A couple's detour leaves a tag this far from its middle. Its arch fits above the top row.
const shoulder_width = 28.0
const detour_lift = 36.0

// Lines that may share a lane: those to the children of one parent or one couple, or a couple's
// own.
type Strand = children(Id, Id, is_adoptive: Bool) | couple(upper: Id, lower: Id)

// The offset at which each strand passes through each row.
type Detours = Map<(Strand, Int), F64>

// Lines go the direct way, with no `detours`, unless one would touch a tag that it doesn't join.
pub type Drawing {
  family: Family,
  layout: Layout,
  detours: Detours? = none,
  pub readonly width: F64,
}

pub fn of(family: Family) -> Drawing {
  placed = layout.of(family.tree, family.ids())
  width = max(placed.columns * column_width + 2.0 * margin, least_width)
  direct = Drawing { family, layout: placed, width }
  if not direct.has_a_line_in_the_way() { return direct }
  detours = direct.find_detours()
  outermost = detours.values().map(lane => lane.abs()).max() else 0.0
  Drawing { ..direct, detours, width: max(width, 2.0 * (outermost + margin)) }
}

pub fn Drawing.rows(self) -> Int { @layout.rows }

pub fn Drawing.height(self) -> F64 { F64(max(@layout.rows, 1)) * row_height }

// The middle of someone's card.
pub fn Drawing.point(self, person: Id) -> Point { @point_at(@offset(person), @row(person)) }

fn Drawing.point_at(self, offset: F64, row: Int) -> Point {
  Point { x: @width / 2.0 + offset, y: (F64(row) + 0.5) * row_height }
}

// How far someone is to the right of the picture's middle.
fn Drawing.offset(self, person: Id) -> F64 {
  (@layout.place(person).column + 0.5 - @layout.columns / 2.0) * column_width
}

fn Drawing.row(self, person: Id) -> Int { @layout.place(person).row }

fn Drawing.are_side_by_side(self, one: Id, other: Id) -> Bool {
  (a, b) = (@layout.place(one), @layout.place(other))
  a.row == b.row and (a.column - b.column).abs() < 1.2
}

// Partners who couldn't be put side by side are joined by an arch over whoever is between them.
pub fn Drawing.couple_path(self, one: Id, other: Id) -> Text {
  (from, to) = (@point(one), @point(other))
  if @are_side_by_side(one, other) { return "M {from.written()} L {to.written()}" }
  if @detours is some(detours) { return @couple_detour(one, other, detours) }
  "M {from.written()} {@direct_arch(one, other).written()}"
}

fn Drawing.direct_arch(self, one: Id, other: Id) -> Curve {
  curves.arch(@point(one), @point(other), card_height * 1.1)
}

// It meets both tags at the top and off center, so it isn't taken for a line from a parent.
fn Drawing.couple_detour(self, one: Id, other: Id, detours: Detours) -> Text {
  (upper, lower) = @upper_first(one, other)
  stops = @stops(:couple(upper, lower), @row(upper), @row(lower), detours)
  (from, to) = (@point(upper), @point(lower))
  start = shoulder(from, stops.first() else to)
  end = shoulder(to, stops.last() else from)
  (risen, above_end) = (start.moved(0.0, -stub), end.moved(0.0, -stub))
  landing = stops.first()?.moved(0.0, -passing) else above_end
  over =
    "M {start.written()} L {risen.written()} {curves.arch(risen, landing, detour_lift).written()}"
  first = stops.first() else return "{over} L {end.written()}"
  "{over} {descent(first, stops[1..], end)}"
}

// The place on top of a tag that's on the side of `toward`.
fn shoulder(tag: Point, toward: Point) -> Point {
  tag.moved(if toward.x < tag.x { -shoulder_width } else { shoulder_width }, -card_height / 2.0)
}

// The child of a couple hangs from the line between them, if both are parents in the same way.
// `is_whole` adds the stretch from the parent's own card to there.
pub fn Drawing.link_path(self, link: Link, is_whole: Bool = false) -> Text {
  (parent, fork) = (@point(link.parent), @fork(link))
  start = if is_whole { "M {parent.written()} L {fork.written()}" } else { "M {fork.written()}" }
  direct = @direct_slope(fork, link.child)
  detours = @detours else return "{start} L {direct.from.written()} {direct.written()}"
  stops = @stops(@strand(link), @row(link.parent) + 1, @row(link.child), detours)
  "{start} {descent(fork, stops, direct.to)}"
}

fn Drawing.fork(self, link: Link) -> Point {
  @point(link.parent).halfway_to(@point(@fellow_parent(link) else link.parent))
}

fn Drawing.direct_slope(self, fork: Point, child: Id) -> Curve {
  curves.slope(fork.moved(0.0, card_height / 2.0), @point(child).moved(0.0, -card_height / 2.0))
}

// Continues a path down through `first` and each of the other stops, to the top of a tag. It runs
// straight through each row, and bends only in the gaps between rows, where there are no tags.
fn descent(first: Point, stops: [Point], end: Point) -> Text {
  var below = first.moved(0.0, passing), path = "L {below.written()}"
  for stop in stops {
    path.add(" {curves.slope(below, stop.moved(0.0, -passing)).written()}")
    below = stop.moved(0.0, passing)
    path.add(" L {below.written()}")
  }

  "{path} {curves.slope(below, end.moved(0.0, -stub)).written()} L {end.written()}"
}

// Where a strand passes through each row from `top`, and stopping short of `bottom`.
fn Drawing.stops(self, strand: Strand, top: Int, bottom: Int, detours: Detours) -> List<Point> {
  List.filled_by(bottom - top, i => {
    lane = detours.get((strand, top + i)) else panic("each line has a lane in the rows it passes")
    @point_at(lane, top + i)
  })
}

// The straight parts of a line are between neighbors, so only its curve can touch anyone else.
fn Drawing.has_a_line_in_the_way(self) -> Bool {
  tags = @family.ids().map(id => @point(id))
  @family.tree.links.any(link => {
    joined = [link.parent, link.child, @fellow_parent(link) else link.parent].map(id => @point(id))
    @direct_slope(@fork(link), link.child).touches(tags.filter(tag => not joined.has(tag)))
  })
    or @family.tree.couples.any(couple => {
      arch = @direct_arch(couple.first, couple.second)
      not @are_side_by_side(couple.first, couple.second)
        and arch.touches(tags.filter(tag => tag != arch.from and tag != arch.to))
    })
}

// Gives each line a lane through every row that it passes, as near to its straight way as is free.
fn Drawing.find_detours(self) -> Detours {
  var detours = Detours()
  var rows = List.filled_by(@layout.rows, row => {
    lanes.among(@family.ids().filter(id => @row(id) == row).map(id => @offset(id)))
  })

  for (strand, from, top, to) in @passages() {
    var x = from
    for row in top..@row(to) {
      wanted = x + (@offset(to) - x) / F64(@row(to) - row + 1)
      x = detours.get((strand, row)) else rows[row].reserve(wanted)
      detours[(strand, row)] = x
    }
  }

  detours
}

// Each line's strand, the offset that it starts at, the first row that it may pass, and its end.
fn Drawing.passages(self) -> List<(Strand, F64, Int, Id)> {
  @family.tree.links.map(
    link => (@strand(link), @offset(link.parent), @row(link.parent) + 1, link.child)
  )
    + @family.tree.couples.map(couple => {
      (upper, lower) = @upper_first(couple.first, couple.second)
      (Strand.couple(upper, lower), @offset(upper), @row(upper), lower)
    })
}

fn Drawing.strand(self, link: Link) -> Strand {
  fellow = @fellow_parent(link) else link.parent
  :children(min(link.parent, fellow), max(link.parent, fellow), @family.is_adoptive(link))
}

fn Drawing.upper_first(self, one: Id, other: Id) -> (Id, Id) {
  if (@row(one), one) < (@row(other), other) { (one, other) } else { (other, one) }
}

fn Drawing.fellow_parent(self, link: Link) -> Id? {
  @family.tree.partners(link.parent).first_where(partner => {
    @family.tree.is_parent(partner, link.child)
      and @family.is_adoptive(Link { ..link, parent: partner }) == @family.is_adoptive(link)
      and @are_side_by_side(link.parent, partner)
  })
}
