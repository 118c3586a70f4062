import random
import ./arrangement { Arrangement, Part }
import ./leaf { Leaf }
import ./sac { SacSize }
import ./trays { lessons }
import ./tree { Tree }

// A sac on every tip, and drops, pegs and straws wherever they happen to fall.
pub fn jumble(tree: Tree, seed: Int) -> Arrangement {
  var rng = random.new(seed)
  var parts: List<Part> = tree.tips().map(_ => Part.sac(SacSize.all[rng.below(3)]))
  parts.extend([:drop, :drop, :drop, :drop, :drop, :peg, :peg, :straw, :straw])
  var arrangement = Arrangement(tree, parts)
  for index, tip in tree.tips() { arrangement.move(index, tip) }
  for index in tree.tips().size..parts.size {
    if rng.chance(0.7) {
      arrangement.move(index, rng.choice(arrangement.places_for(index)))
    }
  }

  arrangement
}

// The first tray, with the small sac at A and the big one at B.
pub fn bare_pair() -> Leaf {
  var leaf = Leaf(lessons[0])
  leaf.move(0, 2)
  leaf.move(1, 3)
  leaf
}

pub fn finish(edit leaf: Leaf) {
  leaf.begin()
  while leaf.stage() == :breathing {
    leaf.advance(true)
    leaf.advance(false)
  }
}
