// Keeps each tray's arrangement for a later visit. It has a file to itself so that it can't reach
// the desk's record of which trays are solved.
import storage
import ./rules/arrangement { Arrangement }
import ./rules/dealer { TrayNumber }
import ./rules/drafts { Drafts }
import ./rules/leaf { Leaf }

live drafts = storage.slot("drafts", Drafts {})

pub fn keep(number: TrayNumber, arrangement: Arrangement) {
  @drafts.change(it => it.keep(number, arrangement))
}

pub fn open(number: TrayNumber) -> Leaf { @drafts.value.open(number) }
