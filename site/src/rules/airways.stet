// How easily air gets from each sac to each other sac, and to the room.
import ./air { Link }
import ./arrangement { Arrangement, Part, Piece }
import ./tree { mouth, windpipe }

// The ease of a tube that's one unit long. A peg leaves a fifth, and a straw gives four times.
table bore(fitting: Part?) -> Int {
  some(:peg)   => 140_000
  some(:straw) => 2_800_000
  else         => 700_000
}

// The ease between each two joints.
type Grid = List<List<Int>>

// Links each two of `ends`, which are the joints that hold air, by their positions in that list.
pub fn links(arrangement: Arrangement, ends: [Int], windpipe_ease: Int) -> List<Link> {
  var grid = tubes(arrangement, windpipe_ease)
  for joint in 0..grid.size {
    if not ends.has(joint) { bypass(edit grid, joint) }
  }

  var found = List<Link>()
  for b in 0..ends.size {
    for a in 0..b { found.push(Link { a, b, ease: grid[ends[a]][ends[b]] }) }
  }

  found
}

fn tubes(arrangement: Arrangement, windpipe_ease: Int) -> Grid {
  claim every branch in arrangement.tree.branches() {
    parent = arrangement.tree.joints()[branch].parent
    result[parent][branch] == ease_of(arrangement, branch)
      and result[branch][parent] == ease_of(arrangement, branch)
  }

  joints = arrangement.tree.joints()
  var grid = List.filled(joints.size, List.filled(joints.size, 0))
  connect(edit grid, mouth, windpipe, windpipe_ease)
  for branch in arrangement.tree.branches() {
    connect(edit grid, joints[branch].parent, branch, ease_of(arrangement, branch))
  }

  grid
}

fn ease_of(arrangement: Arrangement, tube: Int) -> Int {
  // A tube is pinched or widened by just the part that's clipped to it.
  spec length = arrangement.tree.length(tube)
  spec is_pinched = arrangement.pieces.has(Piece { part: :peg, at: tube })
  spec is_widened = arrangement.pieces.has(Piece { part: :straw, at: tube })
  claim result
    == (if is_pinched { bore(none) / 5 } else if is_widened { bore(none) * 4 } else { bore(none) })
      / length

  bore(arrangement.fitting_at(tube)) / arrangement.tree.length(tube)
}

fn connect(edit grid: Grid, a: Int, b: Int, ease: Int) {
  grid[a][b] += ease
  grid[b][a] += ease
}

// A fork holds no air, so it can be replaced by direct ways between its neighbours. This is the
// star-mesh transform of a network of resistors.
fn bypass(edit grid: Grid, fork: Int) {
  spokes = copy grid[fork]
  total = spokes.sum()
  for b, spoke in spokes {
    if spoke == 0 { continue }
    connect(edit grid, fork, b, -spoke)
    for a in 0..b { connect(edit grid, a, b, spokes[a] * spoke / total) }
  }
}
