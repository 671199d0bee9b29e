// Turns a layout into the points and paths of a picture.
import ../kinship/family { Family }
import ../kinship/tree { Id, Link }
import ./layout { Layout }

pub const card_width = 92.0
pub const card_height = 76.0
pub const row_height = 156.0

const column_width = 108.0
const margin = 12.0

// A small family is drawn in the middle of this much room, so that its cards don't become huge.
const least_width = 720.0

pub data Point { x: F64, y: F64 }

pub fn Point.written(self) -> Text { "{@x.to_fixed(1)} {@y.to_fixed(1)}" }

pub fn Point.moved(self, x: F64, y: F64) -> Point { Point { x: @x + x, y: @y + y } }

pub fn Point.halfway_to(self, other: Point) -> Point {
  Point { x: (@x + other.x) / 2.0, y: (@y + other.y) / 2.0 }
}

pub type Drawing { family: Family, layout: Layout }

pub fn of(family: Family) -> Drawing {
  Drawing { family, layout: layout.of(family.tree, family.ids()) }
}

pub fn Drawing.rows(self) -> Int { @layout.rows }

pub fn Drawing.width(self) -> F64 {
  max(@layout.columns * column_width + 2.0 * margin, least_width)
}

pub fn Drawing.height(self) -> F64 { F64(max(@layout.rows, 1)) * row_height }

// The middle of someone's card.
pub fn Drawing.point(self, person: Id) -> Point {
  place = @layout.place(person)
  Point {
    x: @width() / 2.0 + (place.column + 0.5 - @layout.columns / 2.0) * column_width,
    y: (F64(place.row) + 0.5) * row_height,
  }
}

fn Drawing.are_side_by_side(self, one: Id, other: Id) -> Bool {
  (a, b) = (@layout.place(one), @layout.place(other))
  a.row == b.row and (a.column - b.column).abs() < 1.2
}

// Partners who couldn't be put side by side are joined by an arch over whoever is between them.
pub fn Drawing.couple_path(self, one: Id, other: Id) -> Text {
  (from, to) = (@point(one), @point(other))
  if @are_side_by_side(one, other) { return "M {from.written()} L {to.written()}" }
  lift = -card_height * 1.1
  "M {from.written()} C {from.moved(0.0, lift).written()} {to.moved(0.0, lift).written()} {to.written()}"
}

// The child of a couple hangs from the line between them, if both are parents in the same way.
// `is_whole` adds the stretch from the parent's own card to there.
pub fn Drawing.link_path(self, link: Link, is_whole: Bool = false) -> Text {
  parent = @point(link.parent)
  fork = if @fellow_parent(link) is some(partner) {
    parent.halfway_to(@point(partner))
  } else {
    parent
  }

  start = if is_whole { "M {parent.written()} L {fork.written()}" } else { "M {fork.written()}" }
  foot = fork.moved(0.0, card_height / 2.0)
  "{start} L {foot.written()} {curve(foot, @point(link.child).moved(0.0, -card_height / 2.0))}"
}

fn Drawing.fellow_parent(self, link: Link) -> Id? {
  @family.tree.partners(link.parent).first_where(partner => {
    @family.tree.is_parent(partner, link.child)
      and @family.is_adoptive(Link { ..link, parent: partner }) == @family.is_adoptive(link)
      and @are_side_by_side(link.parent, partner)
  })
}

// Continues a path with a curve that leaves straight down and arrives straight down.
pub fn curve(from: Point, to: Point) -> Text {
  bend = (to.y - from.y) * 0.7
  "C {from.moved(0.0, bend).written()} {to.moved(0.0, -bend).written()} {to.written()}"
}

// Breaks text into lines at its spaces and hyphens, since SVG doesn't wrap. What won't fit ends in
// an ellipsis.
pub fn wrapped(text: Str, width: Int, most_lines: Int) -> List<Text> {
  var lines = List<Text>()
  for word in text.replace("-", "- ").replace("/", "/ ").split(' ') {
    last = copy lines.last() else ""
    joined = if last.ends_with("-") or last.ends_with("/") {
      "{last}{word}"
    } else {
      "{last} {word}"
    }

    if not lines.is_empty() and (joined.char_count() <= width or lines.size == most_lines) {
      lines[lines.size - 1] = joined
    } else {
      lines.push(word)
    }
  }

  lines.map(line => shortened(line, width))
}

fn shortened(line: Str, width: Int) -> Text {
  if line.char_count() <= width { return line }
  var kept = ""
  for char in line.chars {
    if kept.char_count() < width - 1 { kept.push_char(char) }
  }

  "{kept}…"
}
