import test_tabs { BrowserTab, css, wait }
import ../rules/helpers { bare_pair, botch, placed, unpegged_seven }
import ../rules/plan { Plan }
import ../testing/opening { no_soap, one_drop, open_draft, open_noted, saved_note, working }
import ../testing/playing {
  breathe_until_crossed_out, breathe_until_crying, fail_a_try, note, put, turn_to,
}
import ../testing/reading {
  margin_of, parts_shown, pressure, readings, remark, ringed, saved, thieves,
}
import ../testing/screens { is_inside, phone, resize_to }

with test_tabs

test "a note opens on its try's last step, and stays there" {
  tab = open_draft(1, bare_pair)
  fail_a_try(tab)
  tab.click(note(1))
  wait(1m)
  expect readings(tab) == ["Try 1, breath 1 out, step 232 of 232", "A closed, B 113%"]
  expect pressure(tab, "A") == 55 and pressure(tab, "B") == 33 and ringed(tab) == ["A"]
  expect tab.texts(css(".ledger")) == ["29 ml in = 18 in the sacs + 11 breathed out"]
  expect not tab.is_visible("Earlier try") and not tab.is_visible("Later try")
}

fn open_first_try() -> BrowserTab {
  tab = open_noted(1, [no_soap])
  tab.click(note(1))
  tab
}

fn after(tab: BrowserTab, keys: [Str]) -> List<Text> {
  for key in keys { tab.press(key) }
  readings(tab)
}

test "the keys step back from the end, where alone the try is crossed out" {
  tab = open_first_try()
  whole = tab.attribute(css(".trace .line"), "d") else ""
  expect whole.bytes.count(c => c == 'L') == 232
  expect after(tab, ["right"])[0] == "Try 1, breath 1 out, step 232 of 232"
  expect after(tab, ["left"]) == ["Try 1, breath 1 out, step 231 of 232", "A 16%, B 112%"]
  expect pressure(tab, "A") == 48 and pressure(tab, "B") == 32 and tab.count(css(".crossing")) == 0
  expect after(tab, ["pageup"])[0] == "Try 1, breath 1 out, step 232 of 232"
    and ringed(tab) == ["A"]
  expect after(tab, ["left", "end", "pagedown"])
    == ["Try 1, breath 1 out, step 207 of 232", "A 75%, B 106%"]
  expect pressure(tab, "A") == 28 and pressure(tab, "B") == 25
  expect tab.attribute(css(".trace .line"), "d") == whole
}

test "the keys step on from the start, and the breath turns after step 110" {
  tab = open_first_try()
  first: List<Text> = ["Try 1, breath 1 in, step 1 of 232", "A wet, B wet"]
  for key in ["home", "left", "pagedown"] { expect after(tab, [key]) == first }
  expect after(tab, ["pageup", "pageup"]) == ["Try 1, breath 1 in, step 51 of 232", "A wet, B 87%"]
  expect tab.texts(css(".ledger")) == ["14 ml in = 14 in the sacs + 0 breathed out"]
  tab.type("Step", "110")
  expect readings(tab) == ["Try 1, breath 1 in, step 110 of 232", "A 144%, B 145%"]
  expect after(tab, ["right"]) == ["Try 1, breath 1 out, step 111 of 232", "A 142%, B 145%"]
}

test "a mouse or a finger drags the knob along the trace, and no further than its ends" {
  set_time_limit(120s)
  tab = open_first_try()
  by_finger = each(false, true)
  trace = tab.bounding_box(css(".trace > svg"))
  (page, y) = (css("html"), trace.y + trace.height / 2.0)

  // Step 58 is a quarter of the way along the line, which runs from 10 to 700 of 720.
  x = trace.x + trace.width * 182.5 / 720.0
  if by_finger {
    tab.finger_down(page, x + 50.0, y)
  } else {
    tab.point_at(page, x + 50.0, y)
    tab.pointer_down()
  }

  for (to, step) in [(x, 58), (trace.x - 80.0, 1), (trace.x + trace.width + 80.0, 232), (x, 58)] {
    if by_finger { tab.finger_move(page, to, y) } else { tab.point_at(page, to, y) }
    expect readings(tab)[0].ends_with("step {step} of 232")
  }

  knob = tab.bounding_box(css(".knob"))
  expect (knob.x + knob.width / 2.0).is_near(x, 1.0)
}

test "Enter on a note opens it, empties the hand, and takes away the nudge and every handle" {
  tab = open_noted(1, [one_drop, no_soap])
  tab.click("Tray: big sac")
  expect tab.count(css(".offered")) == 2 and tab.is_visible("Nudge one part")
  tab.press_in(note(1), "enter")
  expect readings(tab)[0] == "Try 1, breath 2 out, step 489 of 489"
  expect tab.count(css(".handle")) == 0 and not tab.is_visible("Nudge one part")
  expect tab.attribute(css(".drawing > svg"), "aria-description")
    == "Tip A: small sac. Soap on A: 1 drop. Tip B: big sac"
  tab.click("Back")
  expect tab.count(css(".offered")) == 0 and tab.is_visible("Nudge one part")
}

test "Earlier and Later lead through every sound note, even those that the margin has no room for" {
  tab = open_noted(1, [working, one_drop] + List.filled(5, no_soap))
  tab.click(note(1))
  expect not tab.is_visible("Earlier try")
  for number in 2..=6 {
    tab.press("home")
    tab.click("Later try")
    expect readings(tab)[0] == "Try {number}, breath 1 out, step 232 of 232"
  }

  expect not tab.is_visible("Later try")
  for _ in 0..5 { tab.click("Earlier try") }
  expect readings(tab)[0] == "Try 1, breath 2 out, step 489 of 489"
  expect tab.is_focused("Step") and tab.value("Step") == "489"
}

test "any other way of leaving finds the arrangement as it was, and nothing saved" {
  tab = open_noted(1, [one_drop])
  put(tab, "Tray: big sac", "Tip A: bare")
  before = saved(tab)
  tab.click(note(1))
  match each("Back", "escape", "turn", "reload") {
    "Back" => tab.click("Back")
    "escape" => tab.press("escape")
    "turn" => for number in [2, 1] { turn_to(tab, number) }
    else => tab.reload()
  }

  expect readings(tab).is_empty() and parts_shown(tab) == ["Tip A: big sac", "Tip B: bare"]
  expect saved(tab) == before
}

test "a note that's opened while it's crossed out stays open, and one that's opened mid-breath ends the try" {
  set_time_limit(120s)
  tab = open_draft(2, placed(2, Plan { small: "C", middling: "B", big: "A", drops: "B B C" }))
  breathe_until_crossed_out(tab)
  tab.click(note(1))
  wait(10s)
  expect readings(tab) == ["Try 1, breath 2 in, step 251 of 251", "A 99%, B 111%, C closed"]
  tab.click("Back")
  expect tab.count(css(".notes li")) == 1
  tab.key_down("space")
  wait(500ms)
  expect remark(tab).starts_with("In it comes")
  tab.click(note(1))
  tab.click("Back")
  wait(5s)
  expect tab.count(css(".notes li")) == 1 and tab.texts(css(".ledger")) == ["not a peep yet"]
  expect tab.count(css(".key.down")) == 0
}

test "the best of six tries is kept in the margin, and can be taken up again and finished" {
  set_time_limit(240s)
  tab = open_draft(1, bare_pair)
  for (on_a, on_b) in [(1, 0), (0, 0), (0, 1), (0, 2), (1, 1)] {
    for _ in 0..on_a { put(tab, "Tray: soap", "Tip A: small sac") }
    for _ in 0..on_b { put(tab, "Tray: soap", "Tip B: big sac") }
    fail_a_try(tab)
    for _ in 0..on_a { put(tab, css("[aria-label^='Soap on A']"), "Tray: soap") }
    for _ in 0..on_b { put(tab, css("[aria-label^='Soap on B']"), "Tray: soap") }
  }

  best = "1. On breath 2, A squeezed harder than B, and emptied itself into it. furthest"
  expect margin_of(tab) == [best, "3. A into B, breath 1.", "4. A into B.", "5. A into B."]
  put(tab, "Tip A: small sac", "Tip B: big sac")
  put(tab, "Tray: soap", "Tip B: small sac")
  fail_a_try(tab)
  margin: List<Text> = [best, "4. A into B.", "5. A into B.", "6. B into A."]
  expect margin_of(tab) == margin
  tab.reload()
  expect margin_of(tab) == margin
  tab.click(note(1))
  for number, steps in [489, 232, 229, 227, 483, 489] {
    if number > 0 { tab.click("Later try") }
    expect readings(tab)[0].ends_with("step {steps} of {steps}")
  }

  tab.key_down("space")
  wait(3s)
  tab.key_up("space")
  expect readings(tab)[0] == "Try 6, breath 2 out, step 489 of 489"
  tab.press("escape")
  expect tab.texts(css(".ledger")) == ["not a peep yet"]
  expect parts_shown(tab) == ["Tip A: big sac", "Tip B: small sac", "Soap on B: 1 drop"]

  tab.click(note(1))
  tab.type("Step", "250")
  expect readings(tab)[1] == "A 44%, B 100%"
  tab.click("Start from this")
  for _ in 0..2 {
    expect parts_shown(tab) == ["Tip A: small sac", "Soap on A: 1 drop", "Tip B: big sac"]
    expect tab.attribute("Tray: soap", "aria-description") == "1 left"
    expect margin_of(tab) == margin and tab.count(css(".solved")) == 0
    tab.reload()
  }

  put(tab, "Tray: soap", "Tip A: small sac")
  breathe_until_crying(tab)
}

test "a sac that's dragged in a look back stays where it is" {
  set_time_limit(120s)
  tab = open_draft(1, placed(1, Plan { small: "B", big: "A", drops: "B" }))
  fail_a_try(tab)
  before = parts_shown(tab)
  tab.click(note(1))
  tab.drag(css("[data-letter=A] .sac"), css("[data-letter=B] .sac"))
  expect readings(tab)[0] == "Try 1, breath 2 out, step 489 of 489"
  tab.press("escape")
  expect parts_shown(tab) == before
}

test "the line gives all of seven sacs, and only the one that's blamed is a thief" {
  tab = open_noted(9, [saved_note(unpegged_seven)])
  tab.click(note(1))
  expect thieves(tab) == ["B"]
    and readings(tab) == [
      "Try 1, breath 2 out, step 490 of 490",
      "A closed, B 108%, C 101%, D 86%, E 64%, F 98%, G 91%",
    ]
}

// The eighth tray has the tallest heading, and the ninth has seven sacs.
test "on a phone, a tap on a note brings the drawing and all its controls into view" {
  set_time_limit(120s)
  number = each(1, 8, 9)
  failing = if number == 9 { unpegged_seven } else { botch(number) }
  tab = open_noted(number, [saved_note(failing)])
  resize_to(tab, phone)
  tab.scroll_by(css("html"), 0, 2000)
  tab.tap(note(1))
  parts = tab.bounding_boxes(css(".drawing, .caption, .nearness, #step, .leaving button"))
  expect parts.size == 6 and tab.is_focused("Step")
  for part in parts {
    expect is_inside(part, phone) and parts.count(other => other.overlaps(part)) == 1
  }

  expect not tab.overflows_horizontally(css("html"))
  slider = tab.bounding_box("Step")
  tab.press("home")
  expect tab.bounding_box("Step") == slider
}

test "on a phone, the note under a crossed-out drawing can be tapped" {
  set_time_limit(120s)
  tab = open_draft(1, bare_pair)
  resize_to(tab, phone)
  breathe_until_crossed_out(tab)
  tab.tap(note(1))
  expect readings(tab)[0] == "Try 1, breath 1 out, step 232 of 232"
}
