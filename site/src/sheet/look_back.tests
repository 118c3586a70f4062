import test_tabs { BrowserTab, css, wait }
import ../playing {
  breathe_until_crossed_out, fail_a_try, no_soap, note, one_drop, open_draft,
  open_failed, open_noted, open_pair, parts_shown, placed, pressure, put, readings, remark, thieves,
  turn_to, unpegged_seven, untrue,
}

with test_tabs

fn is_ringed(tab: BrowserTab, letter: Str) -> Bool {
  tab.attribute(css(".crossing .ring"), "transform")
    == tab.attribute(css("[data-letter={letter}] .sac"), "transform")
}

test "a note opens on its try's last step, and stays there" {
  tab = open_pair()
  fail_a_try(tab)
  tab.click(note(1))
  wait(1m)
  expect readings(tab) == ["Try 1, breath 1 out, step 232 of 232", "A closed, B 113%"]
  expect pressure(tab, "A") == 55 and pressure(tab, "B") == 33 and is_ringed(tab, "A")
  expect tab.texts(css(".ledger")) == ["29 ml in = 18 in the sacs + 11 breathed out"]
  expect not tab.is_visible("Earlier try") and not tab.is_visible("Later try")
}

test "Enter on a note opens it, empties the hand, and takes away the nudge and every handle" {
  tab = open_noted([one_drop, no_soap])
  tab.click("Tray: big sac")
  expect tab.count(css(".offered")) == 2 and tab.is_visible("Nudge one part")
  tab.press_in(note(1), "enter")
  expect readings(tab)[0] == "Try 1, breath 2 out, step 489 of 489"
  expect tab.count(css(".handle")) == 0 and not tab.is_visible("Nudge one part")
  expect tab.attribute(css(".drawing > svg"), "aria-description")
    == "Tip A: small sac. Soap on A: 1 drop. Tip B: big sac"
  tab.click("Back")
  expect tab.count(css(".offered")) == 0 and tab.is_visible("Nudge one part")
}

test "steps lead through every sound note, even those that the margin has no room for" {
  tab = open_noted([untrue, one_drop] + List.filled(5, no_soap))
  tab.click(note(1))
  expect not tab.is_visible("Earlier try")
  for number in 2..=6 {
    tab.click("Later try")
    expect readings(tab)[0] == "Try {number}, breath 1 out, step 232 of 232"
  }

  expect not tab.is_visible("Later try")
  for _ in 0..5 { tab.click("Earlier try") }
  expect readings(tab)[0] == "Try 1, breath 2 out, step 489 of 489"
}

fn saved(tab: BrowserTab) -> List<Text?> {
  ["drafts", "margins", "progress"].map(key => tab.stored(:local, key))
}

test "any other way of leaving finds the arrangement as it was, and nothing saved" {
  tab = open_noted([one_drop])
  put(tab, "Tray: big sac", "Tip A: bare")
  before = saved(tab)
  tab.click(note(1))
  match each("Back", "escape", "turn", "reload") {
    "Back" => tab.click("Back")
    "escape" => tab.press("escape")
    "turn" => for number in [2, 1] { turn_to(tab, number) }
    else => tab.reload()
  }

  expect readings(tab).is_empty() and parts_shown(tab) == ["Tip A: big sac", "Tip B: bare"]
  expect saved(tab) == before
}

test "a note that's opened while it's crossed out stays open, and one that's opened mid-breath ends the try" {
  set_time_limit(120s)
  tab = open_draft(2, placed(2, [5, 4, 2, 4, 4, 5]))
  breathe_until_crossed_out(tab)
  tab.click(note(1))
  wait(10s)
  expect readings(tab) == ["Try 1, breath 2 in, step 251 of 251", "A 99%, B 111%, C closed"]
  tab.click("Back")
  expect tab.count(css(".notes li")) == 1
  tab.key_down("space")
  wait(500ms)
  expect remark(tab).starts_with("In it comes")
  tab.click(note(1))
  tab.click("Back")
  wait(5s)
  expect tab.count(css(".notes li")) == 1 and tab.texts(css(".ledger")) == ["not a peep yet"]
  expect tab.count(css(".key.down")) == 0
}

test "a sac that never drained is wet and ringed, and no sac is a thief" {
  tab = open_failed(3, placed(3, [4, 2, 5, none, 3]))
  tab.click(note(1))
  expect readings(tab) == ["Try 1, breath 1 out, step 111 of 111", "A 137%, B wet, C 116%"]
  expect is_ringed(tab, "B") and thieves(tab).is_empty()
}

test "the line gives all of seven sacs, and only the one that's blamed is a thief" {
  tab = open_failed(9, unpegged_seven())
  tab.click(note(1))
  expect thieves(tab) == ["B"]
    and readings(tab) == [
      "Try 1, breath 2 out, step 490 of 490",
      "A closed, B 108%, C 101%, D 86%, E 64%, F 98%, G 91%",
    ]
}
