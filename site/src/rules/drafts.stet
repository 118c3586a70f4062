// Where the player left each tray's parts. The browser keeps this between visits.
import json { Json }
import ./arrangement { Arrangement }
import ./dealer { TrayNumber }
import ./leaf { Leaf }
import ./trays { Tray }

// For each tray's number, the place of each of its pieces.
pub data Drafts { places: Map<Int, List<Int?>> = Map() }
pub Drafts is Json

pub fn Drafts.keep(edit self, number: TrayNumber, arrangement: Arrangement) {
  @places[number] = arrangement.places()
}

pub fn Drafts.open(self, number: TrayNumber) -> Leaf {
  laid_out(dealer.tray(number), @places.get(number) else [])
}

// The parts are put back by a player's moves, so nothing that's saved can break a rule. A draft of
// the wrong size was made for another version of the tray.
pub fn laid_out(tray: Tray, places: [Int?]) -> Leaf {
  var leaf = Leaf(tray)
  parts = leaf.arrangement.parts()
  if places.size != parts.size { return leaf }

  // The sacs go first, since a drop needs one.
  for is_sac in [true, false] {
    for index, part in parts {
      if part.is_sac() == is_sac { leaf.move(index, places[index]) }
    }
  }

  leaf
}
