// Reads a drawn path back, as a browser would, to see which tags it touches.
import ./points { Point }

// Points all along a path of M, L and C commands, no more than a few units apart.
pub fn points_along(path: Str) -> List<Point> {
  var points = List<Point>()
  for command in path.replace(" L", ";").replace(" C", ";").replace("M", "").split(';') {
    numbers = command.trim().split(' ').list().map(word => word.to_float() else panic("a number"))
    given =
      List.filled_by(numbers.size / 2, i => Point { x: numbers[2 * i], y: numbers[2 * i + 1] })
    from = copy points.last() else given[0]
    controls = [from] + given
    length = controls.sum(each => (each.x - from.x).abs() + (each.y - from.y).abs())
    count = (length / 3.0).to_int_clamped(1, 1_000_000)
    for i in 0..=count { points.push(point_at(controls, F64(i) / F64(count))) }
  }

  points
}

fn point_at(controls: [Point], share: F64) -> Point {
  if controls.size == 1 { return controls[0] }
  between = List.filled_by(controls.size - 1, i => {
    (a, b) = (controls[i], controls[i + 1])
    Point { x: a.x + (b.x - a.x) * share, y: a.y + (b.y - a.y) * share }
  })

  point_at(between, share)
}

// A tag is 92 by 76, with corners of radius 9, and a lit line is 5.5 wide.
pub fn touches(point: Point, tag: Point, slack: F64 = 0.0) -> Bool {
  across = max((point.x - tag.x).abs() - 37.0, 0.0)
  down = max((point.y - tag.y).abs() - 29.0, 0.0)
  (across * across + down * down).sqrt() <= 11.75 + slack
}
