// Which trays are solved. The browser keeps this between visits.
import storage
import ../rules/dealer { TrayNumber }
import ../rules/leaf { Leaf }
import ../rules/progress { Progress }

// The claim in app.stet knows the slot by this.
fn no_ticks() -> Progress { Progress {} }

live saved = storage.slot("progress", no_ticks())
pub live progress = @saved.value

pub fn mark_solved(tray: TrayNumber, played: Leaf) {
  // Only a cry ticks a tray, and never a cry on a short one.
  proved require played.stage() == :crying and played.tray.drops_short == 0

  @saved.change(it => it.add(tray))
}
