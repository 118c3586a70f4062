// Picking parts up and putting them down.
import ./desk
import ./draw/spots { Spot }

// The piece that has been picked up. It stays where it was until it's put down.
pub var held: Int? = none

live arrangement = desk.leaf.arrangement

pub live held_piece = @held.map(index => @arrangement.pieces[index])

// Whether the held piece could be put down there.
pub fn is_offered(spot: Spot) -> Bool {
  index = @held else return false
  is_right_kind = @arrangement.pieces[index].part.is_for_tube() == (spot.kind == :tube)
  is_right_kind and @arrangement.places_for(index).has(spot.place)
}

pub fn let_go() { @held = none }

fn put_down(place: Int?) {
  if @held is some(index) { desk.move(index, place) }
  let_go()
}

// A click on a spot, or on the tray if that's none. `found` is the piece that's lying there.
pub fn click(spot: Spot?, found: Int?) {
  is_destination = if spot is some(there) { is_offered(there) } else { @held_piece?.at is not none }
  if is_destination {
    put_down(spot?.place)
  } else {
    @held = if found == @held { none } else { found }
  }
}
