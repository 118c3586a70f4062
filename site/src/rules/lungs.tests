import ./arrangement { arrange }
import ./helpers { bare_pair, jumble }

fn after_breathing_in(arrangement: Arrangement) -> Lungs {
  var lungs = Lungs(arrangement)
  for _ in 0..110 { lungs.take_step(9000, :wide) }
  lungs
}

// Whether a sac ever swells while the lungs breathe out.
fn steals(take lungs: Lungs, sac: Int) -> Bool {
  for _ in 0..140 {
    lungs.take_step(-3000, :narrow)
    if lungs.gain(sac) > 0 and lungs.air[1 - sac] < capacity(lungs.sacs[1 - sac].size) {
      return true
    }
  }

  false
}

test "lungs begin with fluid and no air, and a breath in opens them" {
  before = Lungs(bare_pair)
  expect before.held() == 0 and before.sacs.map(sac => sac.fluid) == [54_000, 188_160]
  after = after_breathing_in(bare_pair)
  expect after.is_open(0) and after.is_open(1)
  expect after.held() == after.air[0] + after.air[1]
}

test "on the way out, a big sac steals from a small one" {
  lungs = after_breathing_in(bare_pair)
  expect steals(lungs, 1) and not steals(lungs, 0)
}

test "twins on equal tubes share equally" (size: sac.SacSize) {
  lungs = after_breathing_in(arrange(:pair, [(:sac(size), 2), (:sac(size), 3)]))
  expect lungs.air[0] == lungs.air[1] and not steals(lungs, 0)
}

// The ease of each tube, read straight from the pieces. Tube 0 isn't there, and 1 is the windpipe.
fn plain_eases(arrangement: Arrangement, windpipe_ease: Int) -> List<F64> {
  List.filled_by(arrangement.tree.joints().size, tube => {
    if tube < 2 { return F64(tube * windpipe_ease) }
    var bore = 700_000
    for piece in arrangement.pieces {
      if piece == Piece { part: :peg, at: tube } { bore /= 5 }
      if piece == Piece { part: :straw, at: tube } { bore *= 4 }
    }

    F64(bore / arrangement.tree.length(tube))
  })
}

// What flows into each joint while `source` is at a pressure of 1, and the other ends are at 0.
// Each fork's pressure is adjusted until as much leaves it as arrives.
fn plain_inflows(tree: Tree, eases: [F64], ends: [Int], source: Int) -> List<F64> {
  joints = tree.joints()
  var pressures = List.filled(joints.size, 0.0)
  pressures[source] = 1.0
  loop {
    var inflows = List.filled(joints.size, 0.0), widths = List.filled(joints.size, 0.0)
    for tube, joint in joints {
      flow = (pressures[joint.parent] - pressures[tube]) * eases[tube]
      inflows[tube] += flow
      inflows[joint.parent] -= flow
      widths[tube] += eases[tube]
      widths[joint.parent] += eases[tube]
    }

    var is_settled = true
    for joint in 0..joints.size {
      if ends.has(joint) or inflows[joint].abs() < 0.01 { continue }
      pressures[joint] += inflows[joint] / widths[joint]
      is_settled = false
    }

    if is_settled { return inflows }
  }
}

test "the links carry what the tubes would, with the pegs and straws that are on them" (
  tree: Tree,
  seed: Int,
  bare: u8?,
  is_wide: Bool,
) {
  var arrangement = jumble(tree, seed)
  if bare is some(sac) { arrangement.move(Int(sac) % tree.tips().size, none) }
  lungs = Lungs(arrangement)
  ends = lungs.sacs.map(sac => sac.tip) + [0]
  volume = lungs.sacs.sum(sac => sac.size.radius * sac.size.radius)
  eases = plain_eases(arrangement, volume * (if is_wide { 36 } else { 6 }) / 10_000)
  inflows = ends.map(end => plain_inflows(tree, eases, ends, end))
  links = if is_wide { lungs.wide_links } else { lungs.narrow_links }
  for b in 0..ends.size {
    for a in 0..b {
      ease = links.sum(link => if link.a == a and link.b == b { link.ease } else { 0 })

      // The code rounds down at each fork and bare tip, and passes on what it rounded before.
      expect F64(ease).is_near(inflows[a][ends[b]], F64(2 * (eases.size - ends.size)))
    }
  }
}
