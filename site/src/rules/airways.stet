// How easily air gets from each sac to each other sac, and to the room.
import ./air { Link }
import ./arrangement { Arrangement, Part }
import ./tree { mouth, windpipe }

// The ease of a tube that's one unit long. A peg leaves a fifth, and a straw gives four times.
table bore(fitting: Part?) -> Int {
  some(:peg)   => 140_000
  some(:straw) => 2_800_000
  else         => 700_000
}

// The ease between each two joints.
type Grid = List<List<Int>>

// Links each two of `ends`, which are the joints that hold air, by their positions in that list.
pub fn links(arrangement: Arrangement, ends: [Int], windpipe_ease: Int) -> List<Link> {
  var grid = tubes(arrangement, windpipe_ease)
  for joint in 0..grid.size {
    if not ends.has(joint) { bypass(edit grid, joint) }
  }

  var found = List<Link>()
  for b in 0..ends.size {
    for a in 0..b { found.push(Link { a, b, ease: grid[ends[a]][ends[b]] }) }
  }

  found
}

fn tubes(arrangement: Arrangement, windpipe_ease: Int) -> Grid {
  joints = arrangement.tree.joints()
  var grid = List.filled(joints.size, List.filled(joints.size, 0))
  connect(edit grid, mouth, windpipe, windpipe_ease)
  for branch in arrangement.tree.branches() {
    ease = bore(arrangement.fitting_at(branch)) / arrangement.tree.length(branch)
    connect(edit grid, joints[branch].parent, branch, ease)
  }

  grid
}

fn connect(edit grid: Grid, a: Int, b: Int, ease: Int) {
  grid[a][b] += ease
  grid[b][a] += ease
}

// A fork holds no air, so it can be replaced by direct ways between its neighbours. This is the
// star-mesh transform of a network of resistors.
fn bypass(edit grid: Grid, fork: Int) {
  spokes = copy grid[fork]
  total = spokes.sum()
  for b, spoke in spokes {
    if spoke == 0 { continue }
    connect(edit grid, fork, b, -spoke)
    for a in 0..b { connect(edit grid, a, b, spokes[a] * spoke / total) }
  }
}
