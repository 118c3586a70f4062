// Lets the steps of a try pass as the frames go by.
import ../rules/trial { Trial }
import ./desk
import ./key

task keep_time {
  run while desk.stage == :breathing

  var last_frame = await Window.next_frame(), steps_due = 0.0
  loop {
    now = await Window.next_frame()

    // A hidden tab gets no frames, so a long gap counts as a short one.
    seconds = min(now - last_frame, 100.0) / 1000.0
    steps_due += seconds * steps_per_second(desk.leaf.trial else return)
    last_frame = now
    while steps_due >= 1.0 {
      desk.advance(key.is_held)
      steps_due -= 1.0
    }
  }
}

// Time slows as a sac gives way, so that there's a chance to see where its air goes.
fn steps_per_second(trial: Trial) -> F64 {
  if trial.phase() != :breathing_out { return 60.0 }
  var emptiest = 1000
  for i, sac in trial.lungs.sacs { emptiest = min(emptiest, sac.fullness(trial.lungs.air[i])) }
  max(F64(emptiest) * 0.07 - 10.0, 14.0)
}
