// Finds room for lines to pass through a row of tags.
import ./cards { card_width }

// This leaves one lane between two households, and none between partners, where a line would look
// like their child's.
const from_tag = card_width / 2.0 + 14.0
const from_lane = 12.0

// A stretch of the row that has no room, though its two ends have.
data Span { left: F64, right: F64 }

// No two of the spans overlap.
pub type Lanes { closed: List<Span> = [] }

// A row with a tag at each of these places.
pub fn among(tags: [F64]) -> Lanes {
  var lanes = Lanes {}
  for x in tags { lanes.close(x, from_tag) }
  lanes
}

// Gives out the free lane that's nearest to `wanted`. There's always one past the end of the row.
pub fn Lanes.reserve(edit self, wanted: F64) -> F64 {
  x = match @closed.first_where(span => span.left < wanted < span.right) {
    some(span) => if wanted - span.left < span.right - wanted { span.left } else { span.right }
    none => wanted
  }

  @close(x, from_lane)
  x
}

fn Lanes.close(edit self, x: F64, reach: F64) {
  added = Span { left: x - reach, right: x + reach }
  var joined = added
  for span in @closed {
    if span.overlaps(added) {
      joined = Span { left: min(joined.left, span.left), right: max(joined.right, span.right) }
    }
  }

  @closed.retain(span => not span.overlaps(added))
  @closed.push(joined)
}

fn Span.overlaps(self, other: Span) -> Bool { @left < other.right and other.left < @right }
