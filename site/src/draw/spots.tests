import ../rules/helpers { jumble }
import ../rules/sac { fluid_at_birth }
import ./point { heading }

// Tubes overlap where they meet, so this leaves out the fifth at each end.
test "a peg or a straw that's dropped on a tube is meant for that tube" (
  tree: Tree,
  seed: Int,
  along: u8,
) {
  arrangement = jumble(tree, seed)
  for piece, part in arrangement.parts() {
    if not part.is_for_tube() { continue }
    for tube in tree.branches() {
      point = anatomy.tube(tree, tube).at(0.2 + 0.6 * F64(along) / 255.0)
      expect place_under(arrangement, piece, point) == tube
    }
  }
}

test "a sac or soap that's dropped on a sac is meant for that one, with or without room" (
  tree: Tree,
  seed: Int,
  outward: u8,
  angle: u8,
) {
  arrangement = jumble(tree, seed)
  for piece, part in arrangement.parts() {
    if part.is_for_tube() { continue }
    for tip in tree.tips() {
      radius =
        anatomy.sac_radius(tree, fluid_at_birth(arrangement.sac_at(tip) else panic("no sac")))
      center = anatomy.tube(tree, tip).sac_center(radius)
      point = center + heading(F64(angle)) * (radius * F64(outward) / 255.0)
      expect place_under(arrangement, piece, point) == tip
    }
  }
}

// A core lies over every spot, so nothing else must need the same place.
test "however a try goes, no core covers the middle of another part" (tree: Tree, seed: Int) {
  arrangement = jumble(tree, seed)
  var trial = Trial(arrangement)
  while trial.verdict == :undecided {
    for _ in 0..55 { trial.take_step() }
    all = spots(arrangement, trial)
    for spot in all {
      middles = if spot.kind == :tube {
        [spot.center]
      } else {
        spot.cores.map(it => spot.center + it.at)
      }

      for other in all {
        // A sac's core is over its own drops'.
        if other == spot or (spot.kind == :tip and other.place == spot.place) { continue }
        for core in other.cores {
          expect middles.all(middle => (other.center + core.at - middle).length() > core.radius)
        }
      }
    }
  }
}
