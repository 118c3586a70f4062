import ../rules/helpers { jumble }
import ../rules/trial { play_out }

test "the sac that a note blames is drawn as a thief, and no other is" (tree: Tree, seed: Int) {
  trial = play_out(jumble(tree, seed))
  :lost(victim) = trial.verdict else return
  for i, sac in trial.lungs.sacs {
    expect (mood(trial, i) == :stealing) == (cause(trial, victim) == :emptied_into(sac.tip))
  }
}
