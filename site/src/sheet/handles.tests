import random
import test_tabs { BoundingBox, BrowserTab, css, wait }
import ../rules/dealer
import ../rules/helpers { botch, placed }
import ../rules/names { soap_name, tip_name }
import ../rules/plan { Plan }
import ../testing/opening { open_draft }
import ../testing/playing { breathe_until_crossed_out, breathe_until_crying }
import ../testing/reading { in_hand, parts_shown }
import ../testing/screens { desktop, phone, resize_to }

with test_tabs

// A mouse on a desktop's screen, or a finger on a phone's.
type Pointer = mouse | finger

fn open_for(pointer: Pointer, number: Int, arrangement: Arrangement) -> BrowserTab {
  tab = open_draft(number, arrangement)
  resize_to(tab, if pointer == :mouse { desktop } else { phone })
  tab
}

// These go by where things are drawn, and know nothing of the buttons that lie over them.
fn drops_of(tab: BrowserTab, letter: Str) -> List<BoundingBox> {
  tab.bounding_boxes(css(".pages > .sheet [data-letter={letter}] .drop"))
}

fn sac_of(tab: BrowserTab, letter: Str) -> BoundingBox {
  tab.bounding_box(css(".pages > .sheet [data-letter={letter}] .skin"))
}

fn middle(tab: BrowserTab, box: BoundingBox) -> (F64, F64) {
  page = tab.bounding_box(css("html"))
  (box.x + box.width / 2.0 - page.x, box.y + box.height / 2.0 - page.y)
}

fn Pointer.press(self, tab: BrowserTab, box: BoundingBox) {
  (x, y) = middle(tab, box)
  if self == :finger { return tab.finger_down(css("html"), x, y) }
  tab.point_at(css("html"), x, y)
  tab.pointer_down()
}

fn Pointer.lift(self, tab: BrowserTab) {
  if self == :mouse { tab.pointer_up() } else { tab.finger_up() }
}

fn Pointer.click(self, tab: BrowserTab, box: BoundingBox) {
  @press(tab, box)
  @lift(tab)
}

fn Pointer.drag(self, tab: BrowserTab, from: BoundingBox, to: BoundingBox) {
  @press(tab, from)
  (x, y) = middle(tab, to)
  if self == :mouse { tab.point_at(css("html"), x, y) } else { tab.finger_move(css("html"), x, y) }
  @lift(tab)
}

test "on a crossed-out page, a drop is dragged without its sac, and a sac by its middle" {
  set_time_limit(120s)
  pointer = each(Pointer.all)
  tab = open_for(pointer, 1, placed(1, Plan { small: "A", big: "B", drops: "A B" }))
  breathe_until_crossed_out(tab)
  (a, b, hollow) = (sac_of(tab, "A"), sac_of(tab, "B"), tab.bounding_box("Tray: soap"))
  (drop_on_a, drop_on_b) = (drops_of(tab, "A")[0], drops_of(tab, "B")[0])
  (from, to, left) = each<(BoundingBox, BoundingBox, Text)>(
    (drop_on_a, hollow, "Tip A: small sac, Tip B: big sac, Soap on B: 1 drop"),
    (drop_on_a, b, "Tip A: small sac, Tip B: big sac, Soap on B: 2 drops"),
    (drop_on_b, a, "Tip A: small sac, Soap on A: 2 drops, Tip B: big sac"),
    (a, hollow, "Tip A: bare, Tip B: big sac, Soap on B: 1 drop"),
  )

  pointer.drag(tab, from, to)
  wait(5s)
  expect parts_shown(tab).join(", ") == left and tab.count(css(".notes li")) == 1
}

test "a click picks up any drop of a try that's crossed out, or held full" {
  set_time_limit(120s)
  tab = open_for(:mouse, 2, placed(2, Plan { small: "C", middling: "B", big: "A", drops: "B B C" }))
  if each(true, false) {
    breathe_until_crossed_out(tab)
  } else {
    tab.key_down("space")
    wait(3s)
  }

  (letter, drop) = each(("B", 0), ("B", 1), ("C", 0))
  Pointer.mouse.click(tab, drops_of(tab, letter)[drop])
  wait(1s)
  expect (in_hand(tab) else "").starts_with("Soap on {letter}")
}

// Each drop and each sac that's drawn, with the name of the button that should take it.
fn drawn_parts(tab: BrowserTab, arrangement: Arrangement) -> List<(BoundingBox, Text)> {
  var parts = List<(BoundingBox, Text)>()
  for tip in arrangement.tree.tips() {
    if arrangement.sac_at(tip) is none { continue }
    letter = arrangement.tree.letters(tip)
    parts.push((sac_of(tab, letter), tip_name(arrangement, tip)))
    if arrangement.drops_at(tip) == 0 { continue }
    for drop in drops_of(tab, letter) { parts.push((drop, soap_name(arrangement, tip))) }
  }

  parts
}

// A press ends the try, so this only points.
fn expect_each_part_under_the_mouse(tab: BrowserTab, arrangement: Arrangement) {
  for (box, name) in drawn_parts(tab, arrangement) {
    (x, y) = middle(tab, box)
    tab.point_at(css("html"), x, y)
    expect tab.count(css(".handle:hover")) == 1 and tab.name_of(css(".handle:hover")) == name
  }
}

// These lessons have one each of the trees that come with soap.
test "whenever parts can be moved, a press takes the drop or the sac that's drawn there" {
  set_time_limit(240s)
  (pointer, number, is_won) = (each(Pointer.all), each(1, 2, 5, 6, 7, 8, 9), each(false, true))
  var rng = random.new(number * 4 + Int(pointer) * 2 + Int(is_won))
  arrangement = if is_won {
    dealer.tray(number).answer
  } else {
    botch(number, seed: rng.below(999))
  }

  tab = open_for(pointer, number, arrangement)
  expect_each_part_under_the_mouse(tab, arrangement)

  // The breath waits partway in.
  tab.key_down("space")
  wait(Duration.from_ms(rng.between(300, 1500)))
  tab.key_up("space")
  expect_each_part_under_the_mouse(tab, arrangement)
  if is_won { breathe_until_crying(tab) } else { breathe_until_crossed_out(tab) }
  expect_each_part_under_the_mouse(tab, arrangement)
  parts = drawn_parts(tab, arrangement)
  (box, name) = parts[rng.below(parts.size)]
  pointer.click(tab, box)
  wait(1s)
  expect in_hand(tab) == name
}

// On a phone, C ends five pixels across, which is less than its drop.
test "a finger can tell a sac that has all but vanished from its drop" {
  set_time_limit(120s)
  tab = open_for(:finger, 8, placed(8, Plan {
    small: "C A",
    middling: "D E",
    big: "F B",
    drops: "A A C F D",
    pegs: "E A",
    straws: "C",
  }))

  breathe_until_crossed_out(tab)
  expect sac_of(tab, "C").width < 8.0
  (box, name) =
    each((sac_of(tab, "C"), "Tip C: small sac"), (drops_of(tab, "C")[0], "Soap on C: 1 drop"))
  Pointer.finger.click(tab, box)
  wait(1s)
  expect in_hand(tab) == name
}

test "a slow press takes the part that it began on, though the drawing has changed under it" {
  set_time_limit(120s)
  pointer = each(Pointer.all)
  tab = open_for(pointer, 1, placed(1, Plan { small: "A", big: "B", drops: "A B" }))
  if each(true, false) {
    breathe_until_crossed_out(tab)
    wait(2s)
  } else {
    tab.key_down("space")
    wait(200ms)
  }

  pointer.press(tab, drops_of(tab, "A")[0])
  wait(2s)
  pointer.lift(tab)
  wait(1s)
  expect in_hand(tab) == "Soap on A: 1 drop"
}

test "one finger taps a drop while another holds the breath" {
  set_time_limit(120s)
  tab = open_for(:finger, 1, placed(1, Plan { small: "A", big: "B", drops: "A B" }))
  tab.finger_down("Hold to breathe in", 20, 20, finger: 2)
  wait(3s)
  Pointer.finger.click(tab, drops_of(tab, "B")[0])
  tab.finger_up(finger: 2)
  expect in_hand(tab) == "Soap on B: 1 drop"
}
