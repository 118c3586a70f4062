// The open page of the notebook: one tray, the arrangement so far, and the try that's being made.
import ./arrangement { Arrangement }
import ./notes { Margin, Note, note_on }
import ./trays { Tray }
import ./trial { Trial, play_out, play_to, steps_per_breath, works }

// The worst that can happen is a page crossed out.
pub type Stage = arranging | breathing | crossed_out | crying | looking_back

// A look back at the try of the note that has this index, just after one of its steps.
pub data Look { note: Int, step: Int }

pub type Leaf {
  pub readonly tray: Tray,
  pub readonly arrangement: Arrangement,
  pub readonly trial: Trial? = none,
  pub readonly margin: Margin = Margin([]),
  pub readonly look: Look? = none,
  pub readonly shorter: Tray? = none,  // What a cry can offer, once an answer to it is known.
}
  // The player always has the tree and the parts that the tray's answer was made with.
  claim @arrangement.tree == @tray.answer.tree and @arrangement.parts() == @tray.answer.parts()
  // What's offered is this tray, less one drop. Like any tray, it has an answer that works.
  claim if @shorter is some(offered) { offered.is_next_after(@tray) }
  claim if @trial is not none { @arrangement.sacs_in_tray() == 0 }
  // A try is always a try of the arrangement that's on the page.
  claim if @trial is some(trial) { trial.lungs.has_sacs_of(@arrangement) }
  claim if @trial is some(trial) { trial.ending() == Trial(@arrangement).ending() }
  // At each step, it's just what `play_to` gives a look back.
  claim if @trial is some(trial) and Trial(@arrangement) returns first {
    first.after(trial.step) == trial
  }
  claim @margin.is_for(@tray)
  // There's no try during a look back, and it never passes either end of the try that it's about.
  claim if @look is some(look) {
    @trial is none and @margin.get(look.note)?.steps is some(last) and 1 <= look.step <= last
  }

// This holds whatever moves came before, and however the key was timed.
pub proof fn a_try_ends_as_it_plays_out(leaf: Leaf) {
  require leaf.is_decided()
  claim if play_out(leaf.arrangement) returns played { leaf.trial == played }
  claim if works(leaf.arrangement) returns does_work { (leaf.stage() == :crying) == does_work }
}

pub fn Leaf.new(tray: Tray) -> Leaf {
  claim result.tray == tray and result.trial is none and result.margin.size() == 0
  claim every piece in result.arrangement.pieces { piece.at is none }

  Leaf { tray, arrangement: tray.unpacked() }
}

// Takes up the margin that an earlier visit left.
pub fn Leaf.recall(edit self, take margin: Margin) {
  proved require margin.is_for(@tray) and margin.checked.is_empty()

  @margin = margin
  @look = none
}

pub fn Leaf.check_notes(edit self, count: Int) {
  claim @arrangement == old @arrangement and @trial == old @trial

  before = @margin.size()
  @margin.check(count)

  // Any that have been left out were older than the one that's looked at.
  if edit @look is some(look) { look.note -= before - @margin.size() }
}

// Takes an answer that's said to need one drop fewer.
pub fn Leaf.learn_of(edit self, leaner: Arrangement) {
  claim @differs_only_in_try_from(old self) and @trial == old @trial

  @shorter = @tray.one_drop_short(leaner)
}

pub fn Leaf.stage(self) -> Stage {
  match @trial?.verdict {
    none if @look is not none => :looking_back
    none => :arranging
    some(:undecided) => :breathing
    some(:lost(_)) => :crossed_out
    some(:held) => :crying
  }
}

pub fn Leaf.is_decided(self) -> Bool { @stage() is :crossed_out | :crying }

// Moving a part in the middle of a try rubs that try out.
pub fn Leaf.move(edit self, index: Int, to: Int?) {
  claim if old @is_decided() or old @stage() == :looking_back {
    identical(self, old self)
  } else {
    @trial is none and @arrangement == (old @arrangement).moved(index, to)
  }

  claim identical(@tray, old @tray) and @margin == old @margin

  if @is_decided() or @stage() == :looking_back { return }
  @trial = none
  @arrangement.move(index, to)
}

pub fn Leaf.begin(edit self) {
  spec is_ready = old @stage() == :arranging
    and every piece in old @arrangement.pieces { piece.part is not :sac(_) or piece.at is not none }
  claim if is_ready { @trial == Trial(@arrangement) } else { @trial == old @trial }
  claim @differs_only_in_try_from(old self)

  if @stage() == :arranging and @arrangement.sacs_in_tray() == 0 { @trial = Trial(@arrangement) }
}

pub fn Leaf.advance(edit self, is_key_held: Bool) {
  claim if old @trial is some(before) {
    @trial == before.advanced(is_key_held)
  } else {
    @trial is none
  }

  claim @differs_only_in_try_from(old self)

  if edit @trial is some(trial) { trial.advance(is_key_held) }
}

pub spec fn Leaf.differs_only_in_try_from(self, other: Leaf) -> Bool {
  @tray == other.tray and @arrangement == other.arrangement and @margin == other.margin
}

// Ends a look back or a try, however it went, and keeps a note of a try that failed.
pub fn Leaf.start_over(edit self) {
  // A failed try costs nothing. The same parts are in the same places, ready to be tried again.
  claim @stage() == :arranging
  claim identical(@arrangement, old @arrangement) and identical(@tray, old @tray)

  // A try that's crossed out adds one note, and no other try adds any.
  claim @margin.size() == old @margin.size() + Int(old @stage() == :crossed_out)
  claim @margin.unchecked == old @margin.unchecked
  claim @margin.checked[..old @margin.checked.size] == old @margin.checked

  @margin = @margin_so_far()
  @trial = none
  @look = none
}

// Ends any try, and opens a look back at a note's last step.
pub fn Leaf.look_back(edit self, note: Int) {
  claim @trial is none and @arrangement == old @arrangement
  claim @margin == (old self).margin_so_far()
  claim if @margin.get(note)?.steps is some(last) { @look == Look { note, step: last } }

  @start_over()
  if @margin.get(note)?.steps is some(last) { @look = Look { note, step: last } }
}

// Moves a look back to this step, or as near to it as its try went.
pub fn Leaf.look_at_step(edit self, step: Int) {
  claim @differs_only_in_try_from(old self) and @trial == old @trial
  claim if old @look is some(before) {
    @look == Look { note: before.note, step: max(1, min(step, @margin.at(before.note).steps)) }
  }

  look = @look else return
  @look = Look { ..look, step: step.clamp(1, @margin.at(look.note).steps) }
}

// Closes a look back, with every part where its try had it.
pub fn Leaf.start_from_look(edit self) {
  claim if old @look is some(look) {
    @stage() == :arranging and @arrangement == (old @margin).at(look.note).arrangement
  }

  claim @margin == old @margin

  @arrangement = @shown_arrangement()
  @look = none
}

// What's drawn is the player's own arrangement and try, unless a look back is open.
pub fn Leaf.shown_arrangement(self) -> Arrangement {
  if @look is some(look) { @margin.at(look.note).arrangement } else { @arrangement }
}

pub fn Leaf.shown_trial(self) -> Trial? {
  claim if @look is some(look) {
    result?.step == look.step
      and result == Trial(@margin.at(look.note).arrangement).after(look.step)
  }

  // It's crossed out on the last step, and on no other.
  claim if @look is some(look) {
    (result?.verdict is some(:lost(_))) == (look.step == @margin.at(look.note).steps)
  }

  if @look is some(look) { play_to(@shown_arrangement(), look.step) } else { @trial }
}

// This includes a try that has been crossed out, and whose page is yet to turn.
pub fn Leaf.margin_so_far(self) -> Margin {
  var margin = @margin
  if @new_note() is some(latest) { margin.add(latest) }
  margin
}

fn Leaf.new_note(self) -> Note? {
  claim (result is not none) == (@stage() == :crossed_out)

  // It's about this arrangement, a sac that isn't open, and the step and breath it ended in.
  claim if result is some(note) and @trial is some(lost) {
    note.arrangement == @arrangement
      and note.steps == lost.step
      and (note.breath - 1) * steps_per_breath < lost.step <= note.breath * steps_per_breath
      and any i, closed in lost.lungs.sacs { closed.tip == note.tip and not lost.lungs.is_open(i) }
  }

  note_on(try @trial, @arrangement)
}
