// A position or a direction on the page, with y pointing down.
pub data Point { x: F64 = 0.0, y: F64 = 0.0 }
pub Point is vector

pub fn Point.new(x: F64, y: F64) -> Point { Point { x, y } }

// The direction that's this many radians clockwise from the right.
pub fn heading(angle: F64) -> Point { Point(angle.cos(), angle.sin()) }

pub fn Point.length(self) -> F64 { @x.hypot(@y) }
pub fn Point.unit(self) -> Point { self / @length() }
pub fn Point.angle(self) -> F64 { @y.atan2(@x) }

// A quarter turn clockwise.
pub fn Point.across(self) -> Point { Point(-@y, @x) }

// Its mirror image in a line through the origin, whose direction is `axis`.
pub fn Point.reflected(self, axis: Point) -> Point {
  heading(2.0 * axis.angle() - @angle()) * @length()
}

// As it's written in an SVG path.
pub fn Point.svg(self) -> Text { "{@x.to_fixed(1)} {@y.to_fixed(1)}" }
