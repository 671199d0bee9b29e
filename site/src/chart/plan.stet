// Where each tag of a family's tree stands, and where its lines start and end.
import ../kinship/family { Family }
import ../kinship/tree { Id, Link }
import ./cards { card_height }
import ./layout { Layout }
import ./points { Point }

pub const row_height = 156.0

const column_width = 108.0
const margin = 12.0

// A small family is drawn in the middle of this much room, so that its cards don't become huge.
const least_width = 720.0

pub type Plan { pub readonly family: Family, layout: Layout, pub readonly width: F64 }

pub fn Plan.new(family: Family) -> Plan {
  placed = layout.of(family.tree, family.ids())
  width = max(placed.columns * column_width + 2.0 * margin, least_width)
  Plan { family, layout: placed, width }
}

// Widens the picture, if it has to, for a line that's this far from its middle.
pub fn Plan.make_room(edit self, reach: F64) { @width = max(@width, 2.0 * (reach + margin)) }

pub fn Plan.rows(self) -> Int { @layout.rows }

pub fn Plan.height(self) -> F64 { F64(max(@layout.rows, 1)) * row_height }

// The middle of someone's card.
pub fn Plan.point(self, person: Id) -> Point { @point_at(@offset(person), @row(person)) }

pub fn Plan.top_of(self, person: Id) -> Point { @point(person).moved(0.0, -card_height / 2.0) }

pub fn Plan.point_at(self, offset: F64, row: Int) -> Point {
  Point { x: @width / 2.0 + offset, y: (F64(row) + 0.5) * row_height }
}

// How far someone is to the right of the picture's middle.
pub fn Plan.offset(self, person: Id) -> F64 {
  (@layout.place(person).column + 0.5 - @layout.columns / 2.0) * column_width
}

pub fn Plan.row(self, person: Id) -> Int { @layout.place(person).row }

pub fn Plan.are_side_by_side(self, one: Id, other: Id) -> Bool {
  (a, b) = (@layout.place(one), @layout.place(other))
  a.row == b.row and (a.column - b.column).abs() < 1.2
}

// Where a child's line hangs from: between the parent and their fellow, or else the parent's card.
pub fn Plan.fork(self, link: Link) -> Point {
  @point(link.parent).halfway_to(@point(@fellow_parent(link) else link.parent))
}

// A partner beside the parent, who is the child's parent too, and in the same way.
pub fn Plan.fellow_parent(self, link: Link) -> Id? {
  @family.tree.partners(link.parent).first_where(partner => {
    @family.tree.is_parent(partner, link.child)
      and @family.is_adoptive(Link { ..link, parent: partner }) == @family.is_adoptive(link)
      and @are_side_by_side(link.parent, partner)
  })
}
