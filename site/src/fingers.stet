// Picking parts up and putting them down.
import page
import ./desk
import ./draw/anatomy
import ./draw/point { Point }
import ./draw/spots { Spot, place_under }
import ./rules/arrangement { Part }

// A press that moves fewer pixels than this is a click.
const drag_threshold = 7.0

// What can be clicked: a spot in the drawing, or the tray's hollow for one kind of part.
pub type Target = drawn(Spot) | hollow(Part)

// A pointer that went down on a piece. Its points are in the window.
data Press { pointer: Int, piece: Int, from: Point }

// The piece that has been picked up. It stays where it was until it's put down.
pub var held: Int? = none

var press: Press? = none

// Where in the window the held piece is being dragged.
pub var dragged_to: Point? = none

// The browser follows a drag with a click, which mustn't pick the piece up again.
var has_dragged = false

live arrangement = desk.leaf.arrangement

pub live held_piece = @held.map(index => @arrangement.pieces[index])

// Whether the held piece could be put down there.
pub fn is_offered(spot: Spot) -> Bool {
  index = @held else return false
  spot.is_for(@arrangement.pieces[index].part) and @arrangement.places_for(index).has(spot.place)
}

pub fn let_go() {
  @held = none
  @press = none
  @dragged_to = none
}

// Reaching for a part ends any try, so that the drawing holds still.
fn pick_up(piece: Int) {
  desk.start_over()
  @held = piece
}

fn put_down(place: Int?) {
  if @held is some(index) { desk.move(index, place) }
  let_go()
}

// `found` is the piece that's lying there.
pub fn click(event: PointerEvent, target: Target, found: Int?) {
  if @has_dragged and event.click_count > 0 { return }
  if target is :drawn(spot) and is_offered(spot) {
    put_down(spot.place)
  } else if target is :hollow(kind) and @held_piece?.part == kind and @held_piece?.at is not none {
    put_down(none)
  } else if found is some(piece) and found != @held {
    pick_up(piece)
  } else {
    let_go()
  }
}

fn position(event: PointerEvent) -> Point { Point(event.client_x, event.client_y) }

pub fn pointer_down(event: PointerEvent, found: Int?) {
  if @dragged_to is not none or event.button != 0 { return }
  @has_dragged = false
  @press = found.map(piece => Press { pointer: event.id, piece, from: position(event) })
}

pub fn pointer_move(event: PointerEvent) {
  Press { pointer, piece, from } = @press else return
  if event.id != pointer { return }
  if @has_dragged or (position(event) - from).length() >= drag_threshold {
    @has_dragged = true
    pick_up(piece)
    @dragged_to = position(event)
  }
}

// A part that's dropped away from any place for it goes back to the tray.
pub fn pointer_up(event: PointerEvent) {
  if @press?.pointer != event.id { return }
  @press = none
  if @dragged_to is not none { put_down(place_at(position(event))) }
}

fn place_at(in_window: Point) -> Int? {
  box = try page.rect(".drawing")
  point = (in_window - Point(box.x, box.y)) * (anatomy.width / box.width)
  place_under(@arrangement, try @held, point)
}
