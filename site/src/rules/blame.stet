// What a failed sac's note blames: its own fluid, another sac or the windpipe.
import ./air { whole_share }
import ./lungs { Lungs }
import ./trial { Trial }

pub type Cause = waterlogged | emptied_into(tip: Int) | breathed_away

// The blame goes to the sac that took the most of this one's air on the latest step, or to the
// windpipe if none took a tenth.
pub fn cause(trial: Trial, sac: Int) -> Cause {
  require 0 <= sac < trial.lungs.sacs.size
  claim (result == :waterlogged) == (trial.lungs.sacs[sac].fluid > 0)
  claim if result == :breathed_away {
    every i in 0..trial.lungs.sacs.size { trial.lungs.share_taken(sac, i) * 10 < whole_share }
  }

  claim if result is :emptied_into(tip) {
    any i, thief in trial.lungs.sacs {
      thief.tip == tip
        and trial.lungs.share_taken(sac, i) * 10 >= whole_share
        and took_most(trial.lungs, sac, i, trial.lungs.sacs.size)
    }
  }

  // A sac is only blamed if it was swelling while this one shrank, and squeezed no harder.
  claim if result is :emptied_into(tip) {
    any i, thief in trial.lungs.sacs {
      thief.tip == tip
        and trial.lungs.flows.sum(flow => flow.gain(i)) > 0
        and trial.lungs.flows.sum(flow => flow.gain(sac)) < 0
        and trial.lungs.pressure(i) <= trial.lungs.pressure(sac)
    }
  }

  lungs = trial.lungs
  if lungs.sacs[sac].fluid > 0 { return :waterlogged }
  var thief = 0
  for i in 1..lungs.sacs.size {
    invariant 0 <= thief < i and took_most(lungs, sac, thief, i)

    if lungs.share_taken(sac, i) > lungs.share_taken(sac, thief) { thief = i }
  }

  if lungs.share_taken(sac, thief) * 10 < whole_share { return :breathed_away }
  :emptied_into(lungs.sacs[thief].tip)
}

// Of the first `count` sacs, the thief took the most. The earliest letter wins a tie.
spec fn took_most(lungs: Lungs, victim: Int, thief: Int, count: Int) -> Bool {
  most = lungs.share_taken(victim, thief)
  every i in 0..count {
    lungs.share_taken(victim, i) < most or (i >= thief and lungs.share_taken(victim, i) == most)
  }
}
