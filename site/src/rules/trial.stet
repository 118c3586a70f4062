// One try: three breaths, or fewer if a sac gives way.
import ./arrangement { Arrangement }
import ./lungs { Lungs }

pub const breaths = 3
pub const steps_in = 110
pub const steps_out = 140
pub const steps_per_breath = steps_in + steps_out
pub const last_step = breaths * steps_per_breath

// A try is lost at the first sac that has closed, or hasn't drained in time.
pub type Verdict = undecided | held | lost(sac: Int)

pub type Phase = breathing_in | full | breathing_out

pub type Trial {
  pub readonly lungs: Lungs,
  pub readonly step: Int = 0,
  pub readonly verdict: Verdict = :undecided,
  pub readonly trace: List<Int> = [],  // The air that the sacs held after each step.
}
  claim 0 <= @step <= last_step and (@step > 0 or @verdict == :undecided)
  // On any breath, a try never goes on, or is won, with a sac that has drained and isn't open.
  claim if @verdict is not :lost(_) {
    every i, sac in @lungs.sacs { sac.fluid != 0 or @lungs.is_open(i) }
  }
  // From the moment that the lungs are first full, it only goes on, or is won, with every sac open.
  claim if @verdict is not :lost(_) and @step >= steps_in {
    every sac in 0..@lungs.sacs.size { @lungs.is_open(sac) }
  }
  // A try that isn't lost is won exactly when its third breath ends.
  claim if @verdict is not :lost(_) { (@verdict == :held) == (@step == 3 * steps_per_breath) }
  // No try is lost over a sac that's open.
  claim if @verdict is :lost(sac) { 0 <= sac < @lungs.sacs.size and not @lungs.is_open(sac) }
  // Every sac has the whole of the first breath in to drain, and a wet one fails just as that ends.
  claim if @verdict is :lost(sac) and @lungs.sacs[sac].fluid != 0 { @step == steps_in }

pub fn Trial.new(arrangement: Arrangement) -> Trial { Trial { lungs: Lungs(arrangement) } }

// The breath that the latest step was part of, counting from 1.
pub fn Trial.breath(self) -> Int { max(@step - 1, 0) / steps_per_breath + 1 }

// The breath that the next step will be part of.
pub fn Trial.breath_due(self) -> Int { @step / steps_per_breath + 1 }

pub fn Trial.breaths_held(self) -> Int {
  if @verdict is :lost(_) { @breath() - 1 } else { @step / steps_per_breath }
}

pub fn Trial.phase(self) -> Phase {
  at = @step % steps_per_breath
  if at < steps_in { :breathing_in } else if at == steps_in { :full } else { :breathing_out }
}

// Whether the latest step was part of a breath out.
pub fn Trial.is_going_out(self) -> Bool { (@step - 1) % steps_per_breath >= steps_in }

// A breath only goes in while the key is held, and stays in until the key is let go.
pub fn Trial.is_waiting(self, is_key_held: Bool) -> Bool {
  match @phase() {
    :breathing_in => not is_key_held
    :full => is_key_held
    :breathing_out => false
  }
}

// The key decides when a step passes, and never what happens in it. So an arrangement that works
// does so however the key is timed.
pub fn Trial.advance(edit self, is_key_held: Bool) {
  spec at = old @step % steps_per_breath
  spec is_let_through = at > steps_in or is_key_held == (at < steps_in)
  claim @ending() == (old self).ending()
  claim @lungs.is_built_like(old @lungs)
  claim if is_let_through and old @verdict == :undecided {
    @step == old @step + 1
  } else {
    identical(self, old self)
  }

  claim every first: Trial {
    if first.after(old @step) == old self { first.after(@step) == self }
  }

  if not @is_waiting(is_key_held) { @take_step() }
}

// Claims can't call a function that edits, so they use this.
pub fn Trial.advanced(take self, is_key_held: Bool) -> Trial {
  @advance(is_key_held)
  self
}

// Lets a step pass without waiting for the key, as it does whenever a try is played again.
pub fn Trial.take_step(edit self) {
  claim if old @verdict == :undecided { @step == old @step + 1 } else { identical(self, old self) }
  claim @lungs.is_built_like(old @lungs)

  if @verdict != :undecided { return }
  at = @step % steps_per_breath
  if at < steps_in {
    @lungs.take_step(5000 + 75 * at, :wide)
  } else {
    // Each breath is pushed out harder than the last, as the baby works up to a cry.
    @lungs.take_step(-3000 - 1250 * (@step / steps_per_breath), :narrow)
  }

  @step += 1
  @trace.push(@lungs.held())
  @verdict = judge(@lungs, @step)
}

// Where a try gets to if every step passes. It's none if one of them would panic.
pub spec fn Trial.ending(self) -> Trial? {
  decreases last_step - @step
  claim if result is some(ended) {
    ended.verdict != :undecided and (ended.step > @step or @verdict != :undecided)
  }

  if @verdict != :undecided { return self }
  (try stepped(self)).ending()
}

// Where a try gets to after this many more steps.
pub spec fn Trial.after(self, steps: Int) -> Trial? {
  decreases steps

  if steps <= 0 { self } else { stepped(try @after(steps - 1)) }
}

fn stepped(take trial: Trial) -> Trial? {
  trial.take_step()
  trial
}

fn judge(lungs: Lungs, step: Int) -> Verdict {
  for i, sac in lungs.sacs {
    is_still_draining = sac.fluid != 0 and step < steps_in
    if not is_still_draining and not lungs.is_open(i) { return :lost(i) }
  }

  if step == last_step { :held } else { :undecided }
}

// Runs a whole try at once.
pub fn play_out(arrangement: Arrangement) -> Trial {
  claim result.verdict != :undecided
  claim Trial(arrangement).ending() == result

  var trial = Trial(arrangement)
  while trial.verdict == :undecided {
    invariant trial.ending() == Trial(arrangement).ending()

    trial.take_step()
  }

  trial
}

// A try as it is just after this step.
pub fn play_to(arrangement: Arrangement, step: Int) -> Trial {
  claim Trial(arrangement).after(step) == result
  claim if Trial(arrangement).ending() is some(ended) and 0 <= step <= ended.step {
    result.step == step
      and if step == ended.step { result == ended } else { result.verdict == :undecided }
  }

  var trial = Trial(arrangement)
  for done in 0..step {
    invariant Trial(arrangement).after(done) == trial
    invariant trial.ending() == Trial(arrangement).ending()
    invariant trial.step == done or (trial.step < done and trial.verdict != :undecided)

    trial.take_step()
  }

  trial
}

pub fn works(arrangement: Arrangement) -> Bool {
  arrangement.sacs_in_tray() == 0 and play_out(arrangement).verdict == :held
}
