import ./helpers { jumble }
import ./plan { Plan, planned }
import ./tree { Tree }
import ./trial { play_out, play_to }

test "of two sacs that take the same share, the earlier letter is blamed" {
  plan = Plan { small: "A", middling: "B", big: "C", drops: "B B C C", straws: "B" }
  trial = play_out(planned(:three, plan))
  expect trial.lungs.share_taken(0, 1) == trial.lungs.share_taken(0, 2)
  expect cause(trial, 0) == :emptied_into(4)
}

test "the sac that's blamed has the lower pressure" (tree: Tree, seed: Int) {
  trial = play_out(jumble(tree, seed))
  :lost(victim) = trial.verdict else return
  :emptied_into(tip) = cause(trial, victim) else return
  thief = trial.lungs.sacs.find_where(sac => sac.tip == tip) else panic("no such sac")
  expect trial.lungs.pressure(victim) > trial.lungs.pressure(thief)
}

// A slow model, which follows the air from fork to fork. It's the share of what leaves `joint` that
// gets to `goal`. `inflows` is what the sacs beyond each tube gained.
fn share_reaching(tree: Tree, inflows: [Int], joint: Int, goal: Int) -> F64 {
  if joint == goal { return 1.0 }
  var exits = List<(Int, F64)>()
  for tube, end in tree.joints() {
    if tube == joint and inflows[tube] < 0 { exits.push((end.parent, F64(-inflows[tube]))) }
    if end.parent == joint and inflows[tube] > 0 { exits.push((tube, F64(inflows[tube]))) }
  }

  total = exits.sum(exit => exit.1)
  exits.sum(((next, air)) => air / total * share_reaching(tree, inflows, next, goal))
}

test "the blame goes where the arrows take the closing sac's air" (
  tree: Tree,
  seed: Int,
  bare: u8,
) {
  var arrangement = jumble(tree, seed)
  if Int(bare) % 16 < tree.tips().size { arrangement.move(Int(bare) % 16, none) }
  trial = play_out(arrangement)
  :lost(victim) = trial.verdict else return
  (before, after) = (play_to(arrangement, trial.step - 1).lungs, trial.lungs)
  if after.sacs[victim].fluid > 0 { return }
  inflows = List.filled_by(tree.joints().size, tube => {
    tips = tree.tips_beyond(tube)
    if tube == 0 { 0 } else { after.air_at(tips) - before.air_at(tips) }
  })

  var due = Cause.breathed_away, most = 0.0
  for i, sac in after.sacs {
    share = share_reaching(tree, inflows, after.sacs[victim].tip, sac.tip)
    if i != victim and share >= 0.1 and share > most {
      (due, most) = (:emptied_into(sac.tip), share)
    }
  }

  expect cause(trial, victim) == due
}

test "air is going up the windpipe when a note says that it did" (tree: Tree, seed: Int) {
  trial = play_out(jumble(tree, seed))
  :lost(victim) = trial.verdict else return
  expect cause(trial, victim) != :breathed_away or trial.lungs.gain(trial.lungs.room()) > 0
}
