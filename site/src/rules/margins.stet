// The notes in each tray's margin. The browser keeps these between visits.
import json { Json, RawJson }
import ./dealer { TrayNumber }
import ./drafts { laid_out }
import ./notes { Margin, SavedNote, Unchecked }
import ./trays { Tray }

// For each tray's number, a list of SavedNotes. They're read one at a time, so that damage to one
// costs no other.
pub data Margins { notes: Map<Int, RawJson> = Map() }
pub Margins is Json

pub fn Margins.keep(edit self, number: TrayNumber, margin: Margin) {
  @notes[number] = json.encode_raw(margin.saved())
}

pub fn Margins.open(self, number: TrayNumber, tray: Tray) -> Margin {
  claim result.is_for(tray) and result.checked.is_empty()

  kept = @notes.get(number) else return Margin([])
  texts = json.try_decode<List<RawJson>>(kept.text()) else return Margin([])
  Margin(texts.filter_map(raw => unchecked(try json.try_decode<SavedNote>(raw.text()), tray)))
}

// It's none if no try could begin with the parts in those places. The margin checks how a try ends.
fn unchecked(take saved: SavedNote, tray: Tray) -> Unchecked? {
  arrangement = laid_out(tray, saved.places).arrangement
  if arrangement.places() != saved.places or arrangement.sacs_in_tray() > 0 { return none }
  Unchecked { arrangement, saved }
}
