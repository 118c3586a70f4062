// The notes on a tray's failed tries: what each holds, how a saved one is checked, and which of
// them the margin shows. Their words are in wording.stet.
import json { Json }
import ./arrangement { Arrangement }
import ./blame { Cause, cause }
import ./trays { Tray }
import ./trial { Trial, play_out }

const room_for = 4

// What went wrong in a try, and how many steps it lasted.
pub data Note { arrangement: Arrangement, tip: Int, breath: Int, cause: Cause, steps: Int }

// It's none unless the try was lost.
pub fn note_on(trial: Trial, arrangement: Arrangement) -> Note? {
  :lost(sac) = trial.verdict else return none
  tip = trial.lungs.sacs[sac].tip
  Note { arrangement, tip, breath: trial.breath(), cause: cause(trial, sac), steps: trial.step }
}

// Its arrangement fails just as it says, and after that many steps.
pub spec fn Note.is_true(self) -> Bool {
  Trial(@arrangement).ending() is some(ended) and note_on(ended, @arrangement) == self
}

// A note as the browser keeps it, with the place of each piece. Only the places are used, since a
// note is written afresh when it's checked. The rest is still saved because a note can't be read
// without it, by this page or by an older one that's open in another window.
pub type SavedNote { pub readonly places: List<Int?>, tip: Int, breath: Int, cause: Cause }
pub SavedNote is Json { is_saved = true }

pub fn Note.saved(self) -> SavedNote {
  SavedNote { places: @arrangement.places(), tip: @tip, breath: @breath, cause: @cause }
}

// A saved note whose try has yet to be played again. Until then, it's saved again as it was found.
pub data Unchecked { arrangement: Arrangement, saved: SavedNote }

// All of a tray's notes, oldest first. Saved ones are checked from the newest back, so those that
// are still unchecked come before the rest. A note's index counts through both lists.
pub type Margin {
  pub readonly unchecked: List<Unchecked> = [],
  pub readonly checked: List<Note> = [],
}
  // A note that's been checked, or was written on this visit, tells the truth.
  claim every note in @checked { note.steps >= 1 and note.is_true() }

pub fn Margin.new(take unchecked: List<Unchecked>) -> Margin { Margin { unchecked } }

// Each note is about this tray's tree and parts.
pub spec fn Margin.is_for(self, tray: Tray) -> Bool {
  are_unchecked_for = every note in @unchecked { has_parts_of(note.arrangement, tray) }
  are_checked_for = every note in @checked { has_parts_of(note.arrangement, tray) }
  are_unchecked_for and are_checked_for
}

spec fn has_parts_of(arrangement: Arrangement, tray: Tray) -> Bool {
  arrangement.tree == tray.answer.tree and arrangement.parts() == tray.answer.parts()
}

pub fn Margin.size(self) -> Int { @unchecked.size + @checked.size }

// It's none unless there's such a note, and it has been checked.
pub fn Margin.get(self, index: Int) -> read Note? { @checked.get(index - @unchecked.size) }

// For a note that's shown or looked at, which has always been checked.
pub fn Margin.at(self, index: Int) -> read Note { @checked[index - @unchecked.size] }

pub fn Margin.add(edit self, take note: Note) {
  proved require note.steps >= 1 and note.is_true()

  @checked.push(note)
}

pub fn Margin.saved(self) -> List<SavedNote> {
  @unchecked.map(note => note.saved) + @checked.map(note => note.saved())
}

// Checks saved notes, newest first, until this many have proved sound or there are no more.
pub fn Margin.check(edit self, count: Int) {
  claim every tray: Tray {
    if (old self).is_for(tray) { @is_for(tray) }
  }

  // Those that were already checked are still the newest.
  claim @checked.size >= old @checked.size
  claim @checked[@checked.size - old @checked.size..] == old @checked

  var sound = 0
  while sound < count and not @unchecked.is_empty() {
    if @check_newest() { sound += 1 }
  }
}

// Plays a note's try again, and writes the note afresh, or leaves it out if the try doesn't fail.
fn Margin.check_newest(edit self) -> Bool {
  proved require not @unchecked.is_empty()
  spec newest = old @unchecked.size - 1
  spec saved = (old @unchecked)[newest].arrangement
  claim result == (Trial(saved).ending()?.verdict is some(:lost(_)))
  claim if result { @checked[0].arrangement == saved and @checked[0].is_true() }

  // No other note changes.
  claim @unchecked == (old @unchecked)[..newest]
  claim @checked == if result { [@checked[0]] + old @checked } else { old @checked }

  tried = @unchecked.remove(@unchecked.size - 1).arrangement
  found = note_on(play_out(tried), tried) else return false
  @checked.insert(0, found)
  true
}

// The index of the note whose try lasted longest. That isn't known while any is still unchecked.
pub fn Margin.furthest(self) -> Int? {
  claim (result is none) == (@size() < 2 or not @unchecked.is_empty())
  claim if result is some(best) {
    0 <= best < @checked.size and every i, other in @checked {
      // The earliest wins a tie.
      if i < best {
        other.steps < @checked[best].steps
      } else {
        other.steps <= @checked[best].steps
      }
    }
  }

  if @checked.size < 2 or not @unchecked.is_empty() { return none }
  var best = 0
  for i, note in @checked {
    if note.steps > @checked[best].steps { best = i }
  }

  best
}

// The indexes of the latest notes, oldest first. The furthest takes the first place if it's older
// than them all.
pub fn Margin.shown(self) -> List<Int> {
  claim result.size == min(@size(), 4)
  claim every i in 1..result.size { result[i - 1] < result[i] == @size() - result.size + i }
  claim if @furthest() is some(best) { result.has(best) }
  claim if result.first() is some(oldest) {
    oldest == @size() - result.size or oldest == @furthest()
  }

  from = max(@size() - room_for, 0)
  var shown = List.filled_by(@size() - from, i => from + i)
  if @furthest() is some(best) and best < from { shown[0] = best }
  shown
}
