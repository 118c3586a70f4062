// The notebook as it lies open: what's done to its page, what's kept of it, and when it turns.
import ../fingers
import ../rules/arrangement { Arrangement }
import ../rules/dealer { TrayNumber }
import ../rules/leaf { Leaf }
import ../shelf
import ./key
import ./ticks

const time_to_see_why = 3200ms
const time_to_turn = 900ms  // The turn in style.css takes this long.

pub var number: Int = ticks.progress.opening_tray(shelf.last_turned_to)
pub var leaf = shelf.open(@number)

// The page that's being turned over, as it was left, and its tray's number.
pub var turning: (Leaf, Int)? = none

// The other full trays that have been opened on this visit, as they were left.
var set_aside = Map<Int, Leaf>()

pub live stage = @leaf.stage()

// What can outlast the open page. A leaf is only kept for this visit, and the rest is saved.
type Keepsake = arrangement | margin | tick | leaf

// Nothing of a short tray is kept, so leaving it in any way forgets it.
fn keep(what: Keepsake) {
  proved require what != :tick or @stage == :crying

  if @leaf.tray.is_short() { return }
  match what {
    :arrangement => shelf.keep(@number, @leaf)
    :margin => shelf.keep_margin(@number, @leaf)
    :tick => ticks.mark_solved(@number, @leaf)
    :leaf => @set_aside[@number] = @leaf
  }
}

pub fn move(piece: Int, to: Int?) {
  @leaf.move(piece, to)
  keep(:arrangement)
}

pub fn begin() { @leaf.begin() }

// Lets one step of the try pass, unless it's waiting for the key.
pub fn advance(is_key_held: Bool) {
  if @stage != :breathing { return }
  @leaf.advance(is_key_held)
  if @stage == :crying { keep(:tick) }
}

pub fn breathe_out_if_full() {
  if @leaf.trial?.phase() == :full { @leaf.advance(false) }
}

pub fn start_over() {
  if @leaf.is_decided() { turn_page() }
  @leaf.start_over()
}

// The page doesn't turn, since what's crossed out on it may be just what's wanted.
pub fn look_back(note: Int) {
  fingers.let_go()
  @leaf.look_back(note)

  // The drawn key is about to go, and wouldn't hear a finger lift.
  key.release()

  // On a phone, the margin is a long way below the drawing.
  Window.scroll_to("drawing")
  Window.focus("step")
}

pub fn look_at_step(step: Int) { @leaf.look_at_step(step) }

pub fn start_from_look() {
  @leaf.start_from_look()
  keep(:arrangement)
}

// It always leads to the full tray, even from a short one with the same number.
pub fn open_tray(wanted: TrayNumber) {
  if wanted == @number and not @leaf.tray.is_short() { return }
  leave_page()
  @leaf = @set_aside.swap_remove(wanted) else shelf.open(wanted)
  if wanted != @number { shelf.keep_bookmark(wanted) }
  @number = wanted
}

pub fn learn_of(leaner: Arrangement) { @leaf.learn_of(leaner) }

pub fn open_shorter_tray() {
  shorter = @leaf.shorter else return
  leave_page()
  @leaf = Leaf(shorter)
}

fn leave_page() {
  fingers.let_go()
  turn_page()
  @leaf.start_over()
  keep(:leaf)
}

pub fn open_next_tray() { open_tray(ticks.progress.first_unsolved(@number + 1)) }

action turn_page() {
  restart if running

  @turning = (@leaf, @number)
  await sleep(time_to_turn)
  @turning = none
}

task move_on_from_failure {
  run while @stage == :crossed_out

  // The visit may end before the page turns, so the note is saved at once.
  keep(:margin)
  await sleep(time_to_see_why)
  start_over()
}

// The older notes of a long margin are checked a few at a time, so that the page never stalls.
task check_older_notes {
  run while not @leaf.margin.unchecked.is_empty()

  loop {
    await sleep(1ms)
    @leaf.check_notes(8)
  }
}
