import test_tabs { BoundingBox, BrowserTab, css, wait }
import ../playing { breathe_until_crossed_out, in_hand, open_draft, parts_shown, placed }

with test_tabs

// A mouse on a desktop's screen, or a finger on a phone's.
type Pointer = mouse | finger

fn open_for(pointer: Pointer, number: Int, arrangement: Arrangement) -> BrowserTab {
  tab = open_draft(number, arrangement)
  if pointer == :mouse { tab.resize(1280, 800) } else { tab.resize(390, 700) }
  tab
}

// These go by where things are drawn, and know nothing of the buttons that lie over them.
fn drops_of(tab: BrowserTab, letter: Str) -> List<BoundingBox> {
  tab.bounding_boxes(css(".pages > .sheet [data-letter={letter}] .drop"))
}

fn sac_of(tab: BrowserTab, letter: Str) -> BoundingBox {
  tab.bounding_box(css(".pages > .sheet [data-letter={letter}] .skin"))
}

fn middle(tab: BrowserTab, box: BoundingBox) -> (F64, F64) {
  page = tab.bounding_box(css("html"))
  (box.x + box.width / 2.0 - page.x, box.y + box.height / 2.0 - page.y)
}

fn Pointer.press(self, tab: BrowserTab, box: BoundingBox) {
  (x, y) = middle(tab, box)
  if self == :finger { return tab.finger_down(css("html"), x, y) }
  tab.point_at(css("html"), x, y)
  tab.pointer_down()
}

fn Pointer.lift(self, tab: BrowserTab) {
  if self == :mouse { tab.pointer_up() } else { tab.finger_up() }
}

fn Pointer.click(self, tab: BrowserTab, box: BoundingBox) {
  @press(tab, box)
  @lift(tab)
}

fn Pointer.drag(self, tab: BrowserTab, from: BoundingBox, to: BoundingBox) {
  @press(tab, from)
  (x, y) = middle(tab, to)
  if self == :mouse { tab.point_at(css("html"), x, y) } else { tab.finger_move(css("html"), x, y) }
  @lift(tab)
}

test "on a crossed-out page, a drop is dragged without its sac, and a sac by its middle" {
  set_time_limit(120s)
  pointer = each(Pointer.all)
  tab = open_for(pointer, 1, placed(1, [2, 3, 2, 3]))
  breathe_until_crossed_out(tab)
  (a, b, hollow) = (sac_of(tab, "A"), sac_of(tab, "B"), tab.bounding_box("Tray: soap"))
  (drop_on_a, drop_on_b) = (drops_of(tab, "A")[0], drops_of(tab, "B")[0])
  (from, to, left) = each<(BoundingBox, BoundingBox, Text)>(
    (drop_on_a, hollow, "Tip A: small sac, Tip B: big sac, Soap on B: 1 drop"),
    (drop_on_a, b, "Tip A: small sac, Tip B: big sac, Soap on B: 2 drops"),
    (drop_on_b, a, "Tip A: small sac, Soap on A: 2 drops, Tip B: big sac"),
    (a, hollow, "Tip A: bare, Tip B: big sac, Soap on B: 1 drop"),
  )

  pointer.drag(tab, from, to)
  wait(5s)
  expect parts_shown(tab).join(", ") == left and tab.count(css(".notes li")) == 1
}

test "a click picks up any drop of a try that's crossed out, or held full" {
  set_time_limit(120s)
  tab = open_for(:mouse, 2, placed(2, [5, 4, 2, 4, 4, 5]))
  if each(true, false) {
    breathe_until_crossed_out(tab)
  } else {
    tab.key_down("space")
    wait(3s)
  }

  (letter, drop) = each(("B", 0), ("B", 1), ("C", 0))
  Pointer.mouse.click(tab, drops_of(tab, letter)[drop])
  wait(1s)
  expect (in_hand(tab) else "").starts_with("Soap on {letter}")
}
