// Lines that look drawn by hand. The same seed always wobbles the same way, so nothing flickers.
import math { tau }
import ./point { Point, heading }

// A number from -1 to 1.
pub fn wobble(seed: Int) -> F64 {
  ((F64(seed) * 12.9898).sin() * 43758.5453).floor_mod(2.0) - 1.0
}

// A smooth SVG path from the first point to the last, which bends toward those in between.
pub fn stroke(points: [Point]) -> Text {
  var path = "M{points[0].svg()}"
  for i in 1..points.size - 1 {
    path.add("Q{points[i].svg()} {((points[i] + points[i + 1]) / 2.0).svg()}")
  }

  path + "L{points[points.size - 1].svg()}"
}

// A closed shape round the origin, which strays from a circle by `roughness` of its radius.
pub fn blob(radius: F64, seed: Int, roughness: F64 = 0.04, corners: Int = 11) -> Text {
  points = List.filled_by(corners, i => {
    heading(tau * F64(i) / F64(corners)) * radius * (1.04 + roughness * wobble(seed * 31 + i))
  })

  seam = (points[0] + points[corners - 1]) / 2.0
  stroke([seam] + points + [seam]) + "Z"
}

// A quick ring round the origin, which overshoots where it began.
pub fn ring(radius: F64, seed: Int) -> Text {
  stroke(List.filled_by(16, i => {
    heading(F64(seed) + F64(i) * 0.48) * radius * (0.98 + 0.006 * F64(i) + 0.04 * wobble(seed + i))
  }))
}

expect stroke([Point(0, 0), Point(4, 2), Point(8, 0)]) == "M0.0 0.0Q4.0 2.0 6.0 1.0L8.0 0.0"

test "a wobble stays within its bounds" (seed: u16) { expect -1.0 <= wobble(seed) <= 1.0 }
