// Where the tubes and sacs lie in the drawing.
import ../rules/arrangement { Part }
import ../rules/tree { Tree, windpipe }
import ./pencil
import ./point { Point }

pub const width = 720.0
pub const height = 560.0

// A tube's middle line is a cubic curve. It leaves its parent gently, and ends up running straight.
pub data Tube { key id: Int, start: Point, bend: Point, aim: Point, end: Point, radius: F64 }

pub fn tube(tree: Tree, id: Int) -> Tube {
  (start, end) = ends(tree, id)
  (before, after) = ends(tree, max(tree.joints()[id].parent, windpipe))
  chord = end - start
  bend = start + ((after - before).unit() + chord.unit()).unit() * chord.length() * 0.4
  radius = if id == windpipe { 16.0 } else { 3.0 + 4.5 * F64(tree.tips_beyond(id).size).sqrt() }
  Tube { id, start, bend, aim: end - chord / 3.0, end, radius }
}

pub fn tubes(tree: Tree) -> List<Tube> { ([windpipe] + tree.branches()).map(id => tube(tree, id)) }

fn ends(tree: Tree, id: Int) -> (Point, Point) {
  joints = tree.joints()
  (start, end) = (joints[joints[id].parent], joints[id])
  (Point(F64(start.x), F64(start.y)), Point(F64(end.x), F64(end.y)))
}

// `t` runs from 0 at the start to 1 at the end.
pub fn Tube.at(self, t: F64) -> Point {
  u = 1.0 - t
  @start * (u * u * u) + @bend * (3.0 * u * u * t) + @aim * (3.0 * u * t * t) + @end * (t * t * t)
}

pub fn Tube.direction(self, t: F64) -> Point { (@at(t + 0.01) - @at(t - 0.01)).unit() }

// The point of its middle line that's nearest, to within a few units.
pub fn Tube.nearest_to(self, point: Point) -> Point {
  along = List.filled_by(41, i => @at(F64(i) / 40.0))
  along.min_by(other => (point - other).length()) else panic("a tube has points")
}

// An SVG transform that puts the origin on the tube, with x pointing along it.
pub fn Tube.placement(self, t: F64) -> Text {
  "translate({@at(t).svg()}) rotate({@direction(t).angle().to_degrees().to_fixed(0)})"
}

pub fn Tube.middle_line(self) -> Text { "M{@start.svg()}C{@bend.svg()} {@aim.svg()} {@end.svg()}" }

pub fn Tube.radius_at(self, t: F64, fitting: Part?) -> F64 {
  tapered = @radius * (1.1 - 0.25 * t)
  match fitting {
    some(:peg) => tapered * (1.0 - 0.85 * (-((t - 0.5) * 5.0).powi(2)).exp())
    some(:straw) => tapered + 7.0 * (-((t - 0.5) * 3.0).powi(6)).exp()
    else => tapered
  }
}

// Both walls, as one closed shape.
pub fn Tube.outline(self, fitting: Part?, seed: Int = 0) -> Text {
  var left = List<Point>(), right = List<Point>()
  for i in 0..=14 {
    t = F64(i) / 14.0
    side = @direction(t).across()
    jitter = seed + @id * 40 + i
    left.push(@at(t) + side * (@radius_at(t, fitting) + 0.7 * pencil.wobble(jitter)))
    right.push(@at(t) - side * (@radius_at(t, fitting) + 0.7 * pencil.wobble(jitter + 20)))
  }

  "{pencil.stroke(left)}L{pencil.stroke(right.reversed())[1..]}Z"
}

// The middle of a sac of this radius, which hangs from the tube's end.
pub fn Tube.sac_center(self, radius: F64) -> Point { @end + @direction(1.0) * (radius - 2.0) }

// A sac's area is what it holds. With only two on the page, there's room to draw them larger.
pub fn sac_radius(tree: Tree, volume: Int) -> F64 {
  F64(volume).sqrt() * (if tree == :pair { 0.14 } else { 0.1 })
}
