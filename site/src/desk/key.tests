import test_tabs { BrowserTab, becomes_true, css, open_tab, wait }
import ../rules/helpers { bare_pair, coated_pair, placed }
import ../rules/plan { Plan }
import ../testing/opening { open_draft }
import ../testing/playing { breathe_in, breathe_until_crying, note, put }
import ../testing/reading { pressure, readings, remark }

with test_tabs

test "the key does nothing until every sac is on" {
  tab = open_tab("/")
  put(tab, "Tray: big sac", "Tip A: bare")
  tab.key_down("space")
  wait(1s)
  tab.key_up("space")
  expect remark(tab) == "Drag each sac from the tray to a tip." and pressure(tab, "A") == 17
}

test "a breath that's let go too soon waits, and can be taken up again" {
  tab = open_draft(1, coated_pair)
  tab.key_down("space")
  wait(500ms)
  tab.key_up("space")
  wait(10s)
  expect remark(tab) == "Not full yet. Keep the key held down."
  breathe_until_crying(tab)
}

test "the key is let go each time that the window loses the focus" {
  tab = open_draft(1, coated_pair)
  for _ in 0..2 {
    tab.key_down("space")
    wait(500ms)
    expect remark(tab) == "In it comes, and the fluid drains. Keep holding."
    tab.hide()
    tab.show()
    wait(5s)
    expect remark(tab) == "Not full yet. Keep the key held down."
    tab.key_up("space")
  }
}

test "a full breath goes out when the window loses the focus" {
  tab = open_draft(1, coated_pair)
  tab.key_down("space")
  wait(3s)
  expect remark(tab) == "Full. Now let go, and watch the small ones."
  tab.hide()
  wait(1m)
  tab.show()
  wait(500ms)
  expect remark(tab) == "Out it goes. This is where the trouble starts."
}

test "each breath needs the key, and two aren't enough" {
  tab = open_draft(1, coated_pair)
  breathe_in(tab)
  wait(10s)
  expect remark(tab) == "That's one. Hold again."
  breathe_in(tab)
  wait(10s)
  expect remark(tab) == "Two. Hold."
}

test "the drawn key is held by a finger, and let go if the touch is interrupted" {
  tab = open_draft(1, bare_pair)
  tab.finger_down("Hold to breathe in", 20, 20)
  wait(4s)
  expect remark(tab) == "Full. Now let go, and watch the small ones."
  tab.cancel_touch()
  wait(500ms)
  expect remark(tab) == "Out it goes. This is where the trouble starts."
}

test "the drawn key is let go with the mouse button, and the click takes no breath of its own" {
  tab = open_draft(1, bare_pair)
  tab.hover("Hold to breathe in")
  tab.pointer_down()
  wait(500ms)
  tab.pointer_up()
  wait(5s)
  expect remark(tab) == "Not full yet. Keep the key held down."
}

test "a key that's still down when the cry comes doesn't stay down" {
  tab = open_draft(1, coated_pair)
  for _ in 0..3 { breathe_in(tab) }
  tab.key_down("space")
  expect tab.count(css(".key.down")) == 1
  wait(10s)
  tab.click("Keep tinkering")
  wait(1s)
  expect tab.count(css(".key")) == 1 and tab.count(css(".key.down")) == 0
}

test "the drawn key is greyed while a try is crossed out, and is ready when the page has turned" {
  tab = open_draft(1, bare_pair)
  breathe_in(tab)
  expect becomes_true(5s, () => tab.count(css(".crossing")) == 1)
  expect tab.is_disabled("Hold to breathe in")
  wait(5s)
  expect tab.is_enabled("Hold to breathe in")
}

test "breathing puts down the part that's in the hand" {
  tab = open_draft(1, bare_pair)
  tab.click("Tray: soap")
  expect tab.count(css(".offered")) == 2
  tab.key_down("space")
  expect tab.count(css(".offered")) == 0
}

test "Enter on the drawn key takes one whole breath" {
  tab = open_draft(1, coated_pair)
  tab.press_in("Hold to breathe in", "enter")
  wait(12s)
  expect remark(tab) == "That's one. Hold again."
}

// The third tray, where B never drains.
fn open_starved() -> BrowserTab {
  open_draft(3, placed(3, Plan { small: "B", big: "A C", pegs: "BC" }))
}

const starved_readings: List<Text> = [
  "Try 1, breath 1 in, step 110 of 110",
  "A 140%, B wet, C 116%",
]

test "a wet sac fails the try while Space is held, and only a fresh press begins another" {
  tab = open_starved()
  tab.key_down("space")
  expect becomes_true(3s, () => tab.count(css(".crossing")) == 1)
  wait(8s)
  tab.key_repeat("space")
  wait(500ms)
  expect tab.count(css(".crossing")) == 0 and tab.count(css(".notes li")) == 1
  expect tab.texts(css(".ledger")) == ["not a peep yet"]
  tab.key_up("space")
  tab.key_down("space")
  wait(500ms)
  expect remark(tab) == "In it comes, and the fluid drains. Keep holding."
  tab.click(note(1))
  expect readings(tab) == starved_readings
}

test "with Enter on the drawn key, a wet sac fails on the same step, and the key is let go" {
  tab = open_starved()
  tab.press_in("Hold to breathe in", "enter")
  wait(3s)
  expect tab.count(css(".crossing")) == 1 and tab.count(css(".key.down")) == 0
  tab.click(note(1))
  expect readings(tab) == starved_readings
}

test "the drawn key hears the pointer lift after the try has failed under it" {
  set_time_limit(120s)
  tab = open_starved()
  tab.finger_down("Hold to breathe in", 20, 20)
  wait(each(3s, 10s))
  expect tab.count(css(".pages > .sheet .notes li")) == 1
  tab.finger_up()
  wait(5s)
  expect tab.count(css(".key.down")) == 0 and tab.texts(css(".ledger")) == ["not a peep yet"]
}
