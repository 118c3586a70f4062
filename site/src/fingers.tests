import test_tabs { BrowserTab, css, open_tab, wait }
import ./rules/helpers { bare_pair, coated_pair, placed }
import ./rules/plan { Plan }
import ./rules/trays { lessons }
import ./testing/opening { open_draft }
import ./testing/playing { put, turn_to }
import ./testing/reading { in_hand, parts_shown, pressure, remark }

with test_tabs

// At birth a small sac's radius is 232 and a big one's is 433, and the tissue adds 144 to each. So
// the pressures are 672,000 / 232 + 144 and 672,000 / 433 + 144, in hundredths.
test "sacs are clipped on by two clicks, and show how hard they squeeze" {
  tab = open_tab("/")
  put(tab, "Tray: small sac", "Tip A: bare")
  put(tab, "Tray: big sac", "Tip B: bare")
  expect pressure(tab, "A") == 30 and pressure(tab, "B") == 17
  expect tab.texts(css(".hollow")) == ["small sac none left", "big sac none left", "soap softens"]
}

test "each drop leaves the tray, shows on its sac, and brings the number down" {
  tab = open_draft(1, bare_pair)
  expect tab.count(css(".tray .drop")) == 2
  put(tab, "Tray: soap", "Tip A: small sac")
  expect pressure(tab, "A") == 22 and tab.count(css(".tray .drop")) == 1
  put(tab, "Tray: soap", "Soap on A: 1 drop")
  expect pressure(tab, "A") == 17 and tab.count(css("[data-letter=A] .drop")) == 2
  put(tab, "Soap on A: 2 drops", "Tip B: big sac")
  expect pressure(tab, "A") == 22 and pressure(tab, "B") == 13
}

test "sacs change places, and go back to the tray with their soap" {
  tab = open_draft(1, bare_pair)
  put(tab, "Tray: soap", "Tip A: small sac")
  put(tab, "Tip A: small sac", "Tip B: big sac")
  expect tab.is_visible("Tip A: big sac") and tab.is_visible("Soap on B: 1 drop")
  put(tab, "Tip B: small sac", "Tray: small sac")
  expect tab.is_visible("Tip B: bare") and tab.count(css(".tray .drop")) == 2
}

test "soap isn't offered a bare tip, and stays in the tray" {
  tab = open_tab("/")
  tab.click("Tray: big sac")
  expect tab.count(css(".offered")) == 2
  tab.click("Tray: soap")
  expect tab.count(css(".offered")) == 0
  tab.click("Tip A: bare")
  expect tab.count(css(".tray .drop")) == 2
}

test "a second click puts a part down again" {
  tab = open_tab("/")
  put(tab, "Tray: big sac", "Tray: big sac")
  tab.click("Tip A: bare")
  expect tab.is_visible("Tip A: bare")
}

test "parts can be moved by the keyboard" {
  tab = open_tab("/")
  tab.press_in("Tray: big sac", "enter")
  tab.press_in("Tip B: bare", "enter")
  expect tab.is_focused("Tip B: big sac")
}

test "a part is dragged to a tip, and isn't left in the hand" {
  tab = open_tab("/")
  tab.drag("Tray: big sac", "Tip B: bare")
  tab.drag("Tray: soap", "Tip B: big sac")
  expect tab.is_visible("Soap on B: 1 drop") and tab.count(css(".offered, .carried")) == 0
  put(tab, "Tray: small sac", "Tip A: bare")
  expect tab.is_visible("Tip A: small sac")
}

test "a part that's dropped nowhere goes back to the tray" {
  tab = open_draft(1, bare_pair)
  tab.drag("Tip B: big sac", css("h1"))
  expect tab.is_visible("Tip B: bare")
}

test "Escape calls off a drag" {
  tab = open_draft(1, bare_pair)
  tab.hover("Tip A: small sac")
  tab.pointer_down()
  tab.point_at(css(".drawing > svg"), 500, 340)
  expect tab.count(css(".carried")) == 1
  tab.press("escape")
  tab.pointer_up()
  expect tab.is_visible("Tip A: small sac") and tab.count(css(".offered, .carried")) == 0
}

test "an interrupted touch leaves the part where it was" {
  tab = open_draft(1, bare_pair)
  tab.finger_down("Tip A: small sac", 30, 30)
  tab.finger_move(css(".drawing > svg"), 500, 340)
  expect tab.count(css(".carried")) == 1
  tab.cancel_touch()
  expect tab.is_visible("Tip A: small sac") and tab.count(css(".offered, .carried")) == 0
}

test "a second finger can't take, move or drop the part that the first is dragging" {
  tab = open_tab("/")
  tab.finger_down("Tray: big sac", 30, 30)
  tab.finger_move("Tip B: bare", 30, 30)
  carried = tab.bounding_box(css(".carried"))
  tab.finger_down("Tray: small sac", 30, 30, finger: 2)
  tab.finger_move("Tip A: bare", 30, 30, finger: 2)
  tab.finger_up(finger: 2)
  expect tab.bounding_box(css(".carried")) == carried
  tab.finger_up()
  expect tab.is_visible("Tip A: bare") and tab.is_visible("Tip B: big sac")
}

test "a peg that's dropped between two tubes goes to the nearer" {
  tab = open_tab("/")
  tab.click(css("[role=tab]:nth-child(9)"))
  wait(1s)
  tab.hover("Tray: peg")
  tab.pointer_down()
  tab.point_at(css(".drawing > svg"), 150, 190)
  tab.pointer_up()
  expect tab.is_visible("Tube to A: pinched")
}

// These points are on the pencilled tubes, a fifth of the way from an end.
test "a straw that's dropped on a tube goes on that tube, however far from its middle" {
  (x, y, widened) = each((226.0, 349.0, "Tube to A: widened"), (466.0, 206.0, "Tube to B: widened"))
  tab = open_tab("/")
  turn_to(tab, 6)
  tab.hover("Tray: straw")
  tab.pointer_down()
  tab.point_at(css(".drawing > svg"), x, y)
  tab.pointer_up()
  expect tab.is_visible(widened)
}

test "soap that's dragged to a sac with no room for it stays where it was" {
  set_time_limit(120s)
  tab = open_draft(9, lessons[8].answer)
  put(tab, "Soap on C: 1 drop", "Tip B: small sac")
  tab.drag("Soap on E: 1 drop", "Tip B: small sac")
  expect tab.is_visible("Soap on B: 3 drops") and tab.is_visible("Soap on E: 1 drop")
}

test "reaching for soap with a clipped-on sac in the hand leaves the sac on" {
  tab = open_tab("/")
  turn_to(tab, 2)
  put(tab, "Tray: small sac", "Tip C: bare")
  for _ in 0..2 { put(tab, "Tray: soap", "Tip C: small sac") }
  put(tab, "Tip C: small sac", "Tray: soap")
  expect tab.is_visible("Soap on C: 2 drops") and in_hand(tab) == "Tray: soap"
  tab.click("Tip C: small sac")
  expect tab.is_visible("Soap on C: 3 drops")
  put(tab, "Tip C: small sac", "Tray: soap")
  expect tab.is_visible("Soap on C: 3 drops") and in_hand(tab) is none
  put(tab, "Tip C: small sac", "Tray: small sac")
  expect tab.is_visible("Tip C: bare") and tab.count(css(".tray .drop")) == 3
}

// The last lesson has every kind of part. Its answer leaves every hollow empty.
test "a clipped-on part goes back by its own hollow, and any other hollow moves nothing" {
  set_time_limit(120s)
  (is_by_enter, has_spares) = (each(false, true), each(false, true))
  clipped_on = [
    ("Tube to A and B: pinched", "Tray: peg"),
    ("Tube to E, F and G: widened", "Tray: straw"),
    ("Soap on B: 2 drops", "Tray: soap"),
    ("Tip B: small sac", "Tray: small sac"),
    ("Tip C: middling sac", "Tray: middling sac"),
    ("Tip F: big sac", "Tray: big sac"),
  ]

  with_spares = Plan {
    small: "tray B",
    middling: "C tray E",
    big: "F",
    drops: "tray B B C E",
    pegs: "AB",
    straws: "EFG",
  }

  tab = open_draft(9, if has_spares { placed(9, with_spares) } else { lessons[8].answer })
  for (part, own_hollow) in clipped_on {
    before = parts_shown(tab)
    for (_, hollow) in clipped_on {
      if hollow == own_hollow { continue }
      activate(tab, [part, hollow], is_by_enter)
      is_empty = tab.attribute(hollow, "aria-description") == "0 left"
      expect if is_empty { in_hand(tab) is none } else { in_hand(tab) == hollow }
      tab.press("escape")
      expect parts_shown(tab) == before
    }

    activate(tab, [part, own_hollow], is_by_enter)
    expect not tab.is_visible(part) and in_hand(tab) is none
  }
}

fn activate(tab: BrowserTab, buttons: [Str], is_by_enter: Bool) {
  for button in buttons {
    if is_by_enter { tab.press_in(button, "enter") } else { tab.click(button) }
  }
}

test "a peg pinches a tube and a straw widens one, and they can change places" {
  tab = open_tab("/")
  turn_to(tab, 7)
  put(tab, "Tray: peg", "Tube to A: plain")
  put(tab, "Tray: straw", "Tube to D and E: plain")
  put(tab, "Tube to A: pinched", "Tube to D and E: widened")
  expect tab.is_visible("Tube to A: widened") and tab.is_visible("Tube to D and E: pinched")
  expect tab.count(css(".drawing .peg")) == 1 and tab.count(css(".drawing .straw")) == 1
}

test "the right mouse button begins no try, picks nothing up and rubs nothing out" {
  set_time_limit(120s)
  tab = open_draft(1, coated_pair)
  for target in ["Hold to breathe in", "Tip B: big sac"] {
    tab.right_click(target)
    wait(500ms)
    expect remark(tab) == "Move anything you like. Then hold the key to breathe in."
    expect in_hand(tab) is none
  }

  tab.key_down("space")
  wait(3s)
  tab.right_click("Tip B: big sac")
  wait(500ms)
  expect remark(tab) == "Full. Now let go, and watch the small ones." and in_hand(tab) is none
}
