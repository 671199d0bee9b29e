// A place in a picture.

pub data Point { x: F64, y: F64 }

pub fn Point.written(self) -> Text { "{@x.to_fixed(1)} {@y.to_fixed(1)}" }

pub fn Point.moved(self, x: F64, y: F64) -> Point { Point { x: @x + x, y: @y + y } }

pub fn Point.halfway_to(self, other: Point) -> Point {
  Point { x: (@x + other.x) / 2.0, y: (@y + other.y) / 2.0 }
}
