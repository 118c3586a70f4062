// The notes in each tray's margin. The browser keeps these between visits.
import json { Json, RawJson }
import ./blame { Cause }
import ./dealer { TrayNumber }
import ./drafts { laid_out }
import ./leaf { Setback }
import ./trays { Tray }

// For each tray's number, a list of Notes. They're read one at a time, so that damage to one costs
// no other.
pub data Margins { notes: Map<Int, RawJson> = Map() }
pub Margins is Json

// A Setback, with its arrangement given as the place of each piece.
data Note { places: List<Int?>, tip: Int, breath: Int, cause: Cause }
Note is Json { is_saved = true }

pub fn Margins.keep(edit self, number: TrayNumber, setbacks: [Setback]) {
  @notes[number] = json.encode_raw(setbacks.map(setback => {
    Setback { arrangement, tip, breath, cause, .. } = setback
    Note { places: arrangement.places(), tip, breath, cause }
  }))
}

pub fn Margins.open(self, number: TrayNumber, tray: Tray) -> List<Setback> {
  claim every noted in result { noted.is_for(tray) and noted.steps is none }

  margin = @notes.get(number) else return []
  notes = json.try_decode<List<RawJson>>(margin.text()) else return []
  notes.filter_map(note => (try json.try_decode<Note>(note.text())).setback(tray))
}

// It's none if no try could begin with the parts in those places. The leaf checks how the try ends.
fn Note.setback(self, tray: Tray) -> Setback? {
  arrangement = laid_out(tray, @places).arrangement
  if arrangement.places() != @places or arrangement.sacs_in_tray() > 0 { return none }
  Setback { arrangement, tip: @tip, breath: @breath, cause: @cause }
}
