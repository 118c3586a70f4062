import ./helpers { jumble, placed }
import ./plan { Plan, planned }
import ./sac { capacity }
import ./tree { Tree }

const pair = Plan { small: "A", big: "B" }
const trio = Plan { small: "A", middling: "B", big: "C" }

fn verdict(tree: Tree, plan: Plan) -> Verdict { play_out(planned(tree, plan)).verdict }

test "a bare small sac is lost on the first way out" {
  trial = play_out(planned(:pair, pair))
  expect trial.verdict == :lost(0) and trial.breath() == 1 and trial.phase() == :breathing_out
}

test "coating a sac rescues it, and more coating dooms the next" {
  expect verdict(:three, trio) == :lost(0)
  expect verdict(:three, Plan { ..trio, drops: "A A" }) == :held
  expect verdict(:three, Plan { ..trio, drops: "A A A" }) == :lost(1)
}

test "a peg on the right tube stands in for a drop" {
  expect verdict(:pair, Plan { ..pair, drops: "A" }) == :lost(0)
  expect verdict(:pair, Plan { ..pair, drops: "A", pegs: "B" }) == :lost(0)
  expect verdict(:pair, Plan { ..pair, drops: "A", pegs: "A" }) == :held
}

test "leaving the awkward sac in the tray doesn't count" {
  arrangement = planned(:pair, Plan { small: "tray", big: "B" })
  expect play_out(arrangement).verdict == :held and not works(arrangement)
}

test "a breath waits for the key to be held, and then for it to be let go" {
  var trial = Trial(planned(:pair, pair))
  trial.advance(false)
  expect trial.step == 0
  for _ in 0..500 { trial.advance(true) }
  expect trial.step == 110 and trial.phase() == :full
  trial.advance(false)
  trial.advance(true)
  expect trial.step == 112
}

test "the key's timing never changes a try" (tree: Tree, seed: Int, rhythm: List<Bool>) {
  arrangement = jumble(tree, seed)
  var trial = Trial(arrangement)
  while trial.verdict == :undecided {
    for is_held in rhythm + [true, false] { trial.advance(is_held) }
  }

  expect trial == play_out(arrangement)
}

// If a step were too long for the widest tubes, air would overshoot and slosh to and fro. A single
// dip is real, as when a neighbour pops open or the breath turns.
test "air never sloshes, and no sac swells past its room on the page" (tree: Tree, seed: Int) {
  var trial = Trial(jumble(tree, seed))
  var gains = List.filled(trial.lungs.sacs.size, (0, 0, 0))
  while trial.verdict == :undecided {
    trial.take_step()
    for i, sac in trial.lungs.sacs {
      ((first, second, third), fourth) = (gains[i], trial.lungs.gain(i))
      expect not (first > 200 and second < -200 and third > 200 and fourth < -200)
      expect trial.lungs.air[i] <= capacity(sac.size) * 3 / 2
      gains[i] = (second, third, fourth)
    }
  }
}

// Follows the air by how each sac's changed, as the drawing's arrows do. Returns the first step in
// which it ran through every tube from one sac to another that had a higher pressure.
fn first_uphill_step(arrangement: Arrangement) -> Int? {
  tubes = arrangement.tree.branches().map(tube => arrangement.tree.tips_beyond(tube))
  var trial = Trial(arrangement)
  while trial.verdict == :undecided {
    before = copy trial.lungs
    trial.take_step()
    inflows = tubes.map(tips => trial.lungs.air_at(tips) - before.air_at(tips))
    for i, from in before.sacs {
      for j, to in before.sacs {
        var is_uphill = from.pressure(before.air[i]) < to.pressure(before.air[j])
        for tube, tips in tubes {
          way = Int(tips.has(to.tip)) - Int(tips.has(from.tip))
          if way != 0 and way * inflows[tube] <= 0 { is_uphill = false }
        }

        if is_uphill { return trial.step }
      }
    }
  }

  none
}

test "on two dealt trays, no sac loses air to a neighbour that squeezes harder" {
  arrangement = each(
    placed(16, Plan { small: "A C B", middling: "E", drops: "C", pegs: "A", straws: "C" }),
    placed(19, Plan { small: "E", middling: "A B D", big: "C", drops: "E E B", pegs: "D" }),
  )

  expect first_uphill_step(arrangement) is none
}

test "no air runs through the tubes to a sac that squeezes harder" (tree: Tree, seed: Int) {
  expect first_uphill_step(jumble(tree, seed)) is none
}
