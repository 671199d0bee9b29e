// The curves that lines are made of, and whether one touches a tag.
import ./cards { card_corner, card_height, card_width }
import ./points { Point }

// Half the width of a lit line, and a little for rounding.
const line_reach = 3.0

// A piece this small is taken to touch whatever its box does.
const finest = 0.1

// It leaves `from` toward `pull`, and comes to `to` from `push`.
pub data Curve { from: Point, pull: Point, push: Point, to: Point }

// Leaves straight down and arrives straight down, or else both straight up.
pub fn slope(from: Point, to: Point) -> Curve {
  bend = (to.y - from.y) * 0.7
  Curve { from, pull: from.moved(0.0, bend), push: to.moved(0.0, -bend), to }
}

// Leaves straight up, and arrives straight down.
pub fn arch(from: Point, to: Point, lift: F64) -> Curve {
  Curve { from, pull: from.moved(0.0, -lift), push: to.moved(0.0, -lift), to }
}

// This continues a path that has come to `from`.
pub fn Curve.written(self) -> Text { "C {@pull.written()} {@push.written()} {@to.written()}" }

// A curve stays inside the box round its four points, so it's halved until no box is near a tag.
pub fn Curve.touches(self, tags: [Point]) -> Bool {
  (left, right) = extent(@from.x, @pull.x, @push.x, @to.x)
  (top, bottom) = extent(@from.y, @pull.y, @push.y, @to.y)
  near = tags.filter(tag => {
    across = max(max(left - tag.x, tag.x - right) - (card_width / 2.0 - card_corner), 0.0)
    down = max(max(top - tag.y, tag.y - bottom) - (card_height / 2.0 - card_corner), 0.0)
    (across * across + down * down).sqrt() <= card_corner + line_reach
  })

  if near.is_empty() { return false }
  if max(right - left, bottom - top) < finest { return true }
  (first, second) = @halves()
  first.touches(near) or second.touches(near)
}

fn extent(a: F64, b: F64, c: F64, d: F64) -> (F64, F64) {
  (min(min(a, b), min(c, d)), max(max(a, b), max(c, d)))
}

fn Curve.halves(self) -> (Curve, Curve) {
  (start, between, end) = (@from.halfway_to(@pull), @pull.halfway_to(@push), @push.halfway_to(@to))
  (before, after) = (start.halfway_to(between), between.halfway_to(end))
  middle = before.halfway_to(after)
  (
    Curve { from: @from, pull: start, push: before, to: middle },
    Curve { from: middle, pull: after, push: end, to: @to },
  )
}
