// Arrangements and leaves for the tests to start from.
import random
import ./arrangement { Arrangement, Part }
import ./dealer
import ./drafts { laid_out }
import ./leaf { Leaf }
import ./plan { Plan, planned }
import ./sac { SacSize }
import ./tree { Tree }
import ./trial { works }

// A tray's own parts, where the plan has them. Those that it doesn't name stay in the tray.
pub fn placed(number: Int, plan: Plan) -> Arrangement {
  var made = dealer.tray(number).unpacked(), unused = made.parts().map(part => some(part))
  for piece in planned(made.tree, plan).pieces {
    index = unused.find(piece.part) else panic("the tray has no such part")
    unused[index] = none
    made.move(index, piece.at)
  }

  made
}

// On the first tray, A closes on step 232 with no soap, and stays open with both drops.
pub const bare_pair = placed(1, Plan { small: "A", big: "B" })
pub const coated_pair = placed(1, Plan { small: "A", big: "B", drops: "A A" })

// The last lesson with no pegs. A closes on the second breath, while five other sacs swell.
pub const unpegged_seven =
  placed(9, Plan { small: "A B", middling: "C D E", big: "F G", drops: "A B B C", straws: "EFG" })

// Throws a tray's parts at its tree until every sac is on, and they don't work.
pub fn botch(number: Int, seed: Int = 0) -> Arrangement {
  var rng = random.new(seed), thrown = dealer.tray(number).unpacked()
  loop {
    for index in 0..thrown.pieces.size { thrown.move(index, rng.choice(thrown.places_for(index))) }
    if thrown.sacs_in_tray() == 0 and not works(thrown) { return thrown }
  }
}

// A sac on every tip, and drops, pegs and straws wherever they happen to fall.
pub fn jumble(tree: Tree, seed: Int) -> Arrangement {
  var rng = random.new(seed)
  var parts: List<Part> = tree.tips().map(_ => Part.sac(SacSize.all[rng.below(3)]))
  parts.extend([:drop, :drop, :drop, :drop, :drop, :peg, :peg, :straw, :straw])
  var arrangement = Arrangement(tree, parts)
  for index, tip in tree.tips() { arrangement.move(index, tip) }
  for index in tree.tips().size..parts.size {
    if rng.chance(0.7) {
      arrangement.move(index, rng.choice(arrangement.places_for(index)))
    }
  }

  arrangement
}

pub fn leaf_of(number: Int, arrangement: Arrangement) -> Leaf {
  laid_out(dealer.tray(number), arrangement.places())
}

// Begins a try, and breathes until it's decided.
pub fn finish(edit leaf: Leaf) {
  leaf.begin()
  while leaf.stage() == :breathing {
    leaf.advance(true)
    leaf.advance(false)
  }
}
