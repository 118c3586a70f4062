// Picking parts up and putting them down.
import page
import ./desk/desk
import ./draw/anatomy
import ./draw/point { Point }
import ./draw/spots { Spot, place_under }
import ./rules/arrangement { Part }

// A press that moves fewer pixels than this is a click.
const drag_threshold = 7.0

// What can be clicked: a spot in the drawing, or the tray's hollow for one kind of part.
pub type Target = drawn(Spot) | hollow(Part)

// A pointer that went down on a piece. Its points are in the window.
data Press { pointer: Int, piece: Int, from: Point, is_in_a_try: Bool }

// The piece that has been picked up. It stays where it was until it's put down.
pub var held: Int? = none

var press: Press? = none

// Where in the window the held piece is being dragged.
pub var dragged_to: Point? = none

// Whether the latest press has picked its piece up. The click that follows mustn't do that again.
var has_picked_up = false

live arrangement = desk.leaf.arrangement

pub live held_piece = @held.map(index => @arrangement.pieces[index])

// Whether the held piece could be put down there.
pub fn is_offered(spot: Spot) -> Bool {
  index = @held else return false
  spot.is_for(@arrangement.pieces[index].part) and @arrangement.places_for(index).has(spot.place)
}

pub fn let_go() {
  @held = none
  @press = none
  @dragged_to = none
}

// Reaching for a part ends any try, so that the drawing holds still.
fn pick_up(piece: Int) {
  desk.start_over()
  @held = piece
}

fn put_down(place: Int?) {
  if @held is some(index) { desk.move(index, place) }
  let_go()
}

// `found` is the piece that's lying there.
pub fn click(event: PointerEvent, target: Target, found: Int?) {
  if @has_picked_up and event.click_count > 0 { return }
  if target is :drawn(spot) and is_offered(spot) {
    put_down(spot.place)
  } else if target is :hollow(kind) and @held_piece?.part == kind and @held_piece?.at is not none {
    put_down(none)
  } else if found is some(piece) and found != @held {
    pick_up(piece)
  } else {
    let_go()
  }
}

fn position(event: PointerEvent) -> Point { Point(event.client_x, event.client_y) }

pub fn pointer_down(event: PointerEvent, found: Int?) {
  if @dragged_to is not none or event.button != 0 { return }
  @has_picked_up = false
  is_in_a_try = desk.stage != :arranging
  @press =
    found.map(piece => Press { pointer: event.id, piece, from: position(event), is_in_a_try })
}

pub fn pointer_move(event: PointerEvent) {
  Press { pointer, piece, from, .. } = @press else return
  if event.id != pointer { return }
  if @has_picked_up or (position(event) - from).length() >= drag_threshold {
    @has_picked_up = true
    pick_up(piece)
    @dragged_to = position(event)
  }
}

pub fn pointer_up(event: PointerEvent) {
  Press { pointer, piece, is_in_a_try, .. } = @press else return
  if event.id != pointer { return }
  @press = none
  if @dragged_to is not none {
    // A part that's dropped away from any place for it goes back to the tray.
    put_down(place_at(position(event)))
  } else if is_in_a_try {
    // A finger's click goes to whatever has moved under it by now, and there's no click at all
    // while another finger holds the key.
    @has_picked_up = true
    pick_up(piece)
  }
}

fn place_at(in_window: Point) -> Int? {
  box = try page.rect(".drawing")
  point = (in_window - Point(box.x, box.y)) * (anatomy.width / box.width)
  place_under(@arrangement, try @held, point)
}
