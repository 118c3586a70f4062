import ../rules/helpers { jumble }
import ../rules/trial { play_out }

test "the sac that a note blames is drawn as a thief" (tree: Tree, seed: Int) {
  trial = play_out(jumble(tree, seed))
  :lost(victim) = trial.verdict else return
  for i, sac in trial.lungs.sacs {
    if cause(trial, victim) == :emptied_into(sac.tip) {
      expect mood(trial, i) == :stealing
    } else if not trial.is_going_out() {
      // It's no crime to swell on the way in.
      expect mood(trial, i) != :stealing
    }
  }
}
