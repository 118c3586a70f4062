// Keeps each tray's arrangement and margin for a later visit, and a bookmark. It has a file to
// itself so that it can't reach the desk's record of which trays are solved.
import storage
import ./rules/dealer { TrayNumber }
import ./rules/drafts { Drafts }
import ./rules/leaf { Leaf }
import ./rules/margins { Margins }

// To check a note is to play its try again, which takes some milliseconds. This many are checked
// as a tray opens, which is more than its margin shows, and the desk checks any others afterward.
const checked_at_once = 12

live drafts = storage.slot("drafts", Drafts {})
live margins = storage.slot("margins", Margins {})
live bookmark = storage.slot<TrayNumber?>("bookmark", none)

pub live last_turned_to = @bookmark.value

// A short tray has its full tray's number, and nothing of it is saved.
pub fn keep(number: TrayNumber, leaf: Leaf) {
  proved require leaf.tray.drops_short == 0

  @drafts.change(it => it.keep(number, leaf.arrangement))
}

pub fn keep_margin(number: TrayNumber, leaf: Leaf) {
  proved require leaf.tray.drops_short == 0

  margin = leaf.margin_so_far()
  @margins.change(it => it.keep(number, margin))
}

pub fn keep_bookmark(number: TrayNumber) { @bookmark.set(number) }

pub fn open(number: TrayNumber) -> Leaf {
  var opened = @drafts.value.open(number)
  opened.recall(@margins.value.open(number, opened.tray))
  opened.check_notes(checked_at_once)
  opened
}
