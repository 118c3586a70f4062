// An offer of help, which appears once a tray has been failed twice.
import ../desk/desk
import ../draw/handwriting { Hand }
import ../fingers
import ../rules/arrangement { Arrangement }
import ../rules/wording
import ../rules/nudge { nudge }

pub const failures_before_help = 2

pub view Help() {
  // What the last nudge did, which is shown for as long as the arrangement stays as it left it.
  var report: (Text, Arrangement)? = none

  fn give_nudge() {
    fingers.let_go()
    desk.start_over()
    found = nudge(desk.leaf.arrangement, desk.leaf.tray.answer)
    words = wording.nudge_report(desk.leaf.arrangement, found)
    if found is some(move) { desk.move(move.piece, move.to) }
    @report = (words, desk.leaf.arrangement)
  }

  <div class="help">
    <button class="pencilled" on.click={give_nudge()}><Hand text="Nudge one part"/></button>
    <p role="status">
      if @report is some((words, after)) and after == desk.leaf.arrangement { <Hand text={words}/> }
    </p>
  </div>
}
