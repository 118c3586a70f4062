// One try: three breaths, or fewer if a sac gives way.
import ./arrangement { Arrangement }
import ./lungs { Lungs }

pub const breaths = 3
pub const ticks_in = 110
pub const ticks_out = 140
pub const ticks_per_breath = ticks_in + ticks_out
pub const last_tick = breaths * ticks_per_breath

// A try is lost at the first sac that has closed, or hasn't drained in time.
pub type Verdict = undecided | held | lost(sac: Int)

pub type Phase = breathing_in | full | breathing_out

pub type Trial {
  pub readonly lungs: Lungs,
  pub readonly tick: Int = 0,
  pub readonly verdict: Verdict = :undecided,
  pub readonly trace: List<Int> = [],  // The air that the sacs held after each tick.
}
  claim 0 <= @tick <= last_tick and (@tick > 0 or @verdict == :undecided)
  // On any breath, a try never goes on, or is won, with a sac that has drained and isn't open.
  claim if @verdict is not :lost(_) {
    every i, sac in @lungs.sacs { sac.fluid != 0 or @lungs.is_open(i) }
  }
  // From the moment that the lungs are first full, it only goes on, or is won, with every sac open.
  claim if @verdict is not :lost(_) and @tick >= ticks_in {
    every sac in 0..@lungs.sacs.size { @lungs.is_open(sac) }
  }
  // A try that isn't lost is won exactly when its third breath ends.
  claim if @verdict is not :lost(_) { (@verdict == :held) == (@tick == 3 * ticks_per_breath) }
  // No try is lost over a sac that's open.
  claim if @verdict is :lost(sac) { 0 <= sac < @lungs.sacs.size and not @lungs.is_open(sac) }
  // Every sac has the whole of the first breath in to drain, and a wet one fails just as that ends.
  claim if @verdict is :lost(sac) and @lungs.sacs[sac].fluid != 0 { @tick == ticks_in }

pub fn Trial.new(arrangement: Arrangement) -> Trial { Trial { lungs: Lungs(arrangement) } }

// The breath that the latest tick was part of, counting from 1.
pub fn Trial.breath(self) -> Int { max(@tick - 1, 0) / ticks_per_breath + 1 }

// The breath that the next tick will be part of.
pub fn Trial.breath_due(self) -> Int { @tick / ticks_per_breath + 1 }

pub fn Trial.breaths_held(self) -> Int {
  if @verdict is :lost(_) { @breath() - 1 } else { @tick / ticks_per_breath }
}

pub fn Trial.phase(self) -> Phase {
  at = @tick % ticks_per_breath
  if at < ticks_in { :breathing_in } else if at == ticks_in { :full } else { :breathing_out }
}

// Whether the latest tick was part of a breath out.
pub fn Trial.is_going_out(self) -> Bool { (@tick - 1) % ticks_per_breath >= ticks_in }

// A breath only goes in while the key is held, and stays in until the key is let go.
pub fn Trial.is_waiting(self, is_key_held: Bool) -> Bool {
  match @phase() {
    :breathing_in => not is_key_held
    :full => is_key_held
    :breathing_out => false
  }
}

// The key decides when a tick passes, and never what happens in it. So an arrangement that works
// does so however the key is timed.
pub fn Trial.advance(edit self, is_key_held: Bool) {
  spec at = old @tick % ticks_per_breath
  spec is_let_through = at > ticks_in or is_key_held == (at < ticks_in)
  claim @ending() == (old self).ending()
  claim @lungs.is_built_like(old @lungs)
  claim if is_let_through and old @verdict == :undecided {
    @tick == old @tick + 1
  } else {
    identical(self, old self)
  }

  claim every first: Trial {
    if first.after(old @tick) == old self { first.after(@tick) == self }
  }

  if not @is_waiting(is_key_held) { @step() }
}

// Claims can't call a function that edits, so they use this.
pub fn Trial.advanced(take self, is_key_held: Bool) -> Trial {
  @advance(is_key_held)
  self
}

fn Trial.step(edit self) {
  claim if old @verdict == :undecided { @tick == old @tick + 1 } else { identical(self, old self) }
  claim @lungs.is_built_like(old @lungs)

  if @verdict != :undecided { return }
  at = @tick % ticks_per_breath
  if at < ticks_in {
    @lungs.step(5000 + 75 * at, :wide)
  } else {
    // Each breath is pushed out harder than the last, as the baby works up to a cry.
    @lungs.step(-3000 - 1250 * (@tick / ticks_per_breath), :narrow)
  }

  @tick += 1
  @trace.push(@lungs.held())
  @verdict = judge(@lungs, @tick)
}

// Where a try gets to if every tick passes. It's none if one of them would panic.
pub spec fn Trial.ending(self) -> Trial? {
  decreases last_tick - @tick
  claim if result is some(ended) {
    ended.verdict != :undecided and (ended.tick > @tick or @verdict != :undecided)
  }

  if @verdict != :undecided { return self }
  (try stepped(self)).ending()
}

// Where a try gets to after this many more ticks.
pub spec fn Trial.after(self, ticks: Int) -> Trial? {
  decreases ticks

  if ticks <= 0 { self } else { stepped(try @after(ticks - 1)) }
}

fn stepped(take trial: Trial) -> Trial? {
  trial.step()
  trial
}

fn judge(lungs: Lungs, tick: Int) -> Verdict {
  for i, sac in lungs.sacs {
    is_still_draining = sac.fluid != 0 and tick < ticks_in
    if not is_still_draining and not lungs.is_open(i) { return :lost(i) }
  }

  if tick == last_tick { :held } else { :undecided }
}

// Runs a whole try at once.
pub fn play_out(arrangement: Arrangement) -> Trial {
  claim result.verdict != :undecided
  claim Trial(arrangement).ending() == result

  var trial = Trial(arrangement)
  while trial.verdict == :undecided {
    invariant trial.ending() == Trial(arrangement).ending()

    trial.step()
  }

  trial
}

// A try as it is just after this tick.
pub fn play_to(arrangement: Arrangement, tick: Int) -> Trial {
  claim Trial(arrangement).after(tick) == result
  claim if Trial(arrangement).ending() is some(ended) and 0 <= tick <= ended.tick {
    result.tick == tick
      and if tick == ended.tick { result == ended } else { result.verdict == :undecided }
  }

  var trial = Trial(arrangement)
  for done in 0..tick {
    invariant Trial(arrangement).after(done) == trial
    invariant trial.ending() == Trial(arrangement).ending()
    invariant trial.tick == done or (trial.tick < done and trial.verdict != :undecided)

    trial.step()
  }

  trial
}

pub fn works(arrangement: Arrangement) -> Bool {
  arrangement.sacs_in_tray() == 0 and play_out(arrangement).verdict == :held
}
