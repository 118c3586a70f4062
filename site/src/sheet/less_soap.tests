// The offer of less soap, and the short tray that it turns to.
import test_tabs { BoundingBox, BrowserTab, css, wait }
import ../rules/arrangement { Arrangement }
import ../rules/dealer
import ../rules/helpers { placed }
import ../rules/plan { Plan }
import ../testing/opening { open_draft, open_saved }
import ../testing/playing {
  assemble, breathe_in, breathe_until_crossed_out, breathe_until_crying, fail_a_try, note, put,
  turn_to,
}
import ../testing/reading { margin_of, parts_shown, readings, remark, saved, selected_tray }
import ../testing/screens { are_apart, desktop, is_inside, phone, resize_to }

with test_tabs

fn title(tab: BrowserTab) -> Text { tab.texts(css("h2"))[0] }

fn choices(tab: BrowserTab) -> List<Text> { tab.texts(css(".afterward button")) }

fn soap_left(tab: BrowserTab) -> Text? { tab.attribute("Tray: soap", "aria-description") }

fn turn_by(tab: BrowserTab, button: Str) {
  tab.click(button)
  expect tab.count(css(".turning")) == 1
  wait(1s)
}

// The second tray's sacs, with A big, B middling and C small, and no soap.
fn bare_crowd() -> Arrangement { placed(2, Plan { small: "C", middling: "B", big: "A" }) }

test "a short tray is played like any other, and leaves the full one as it was" {
  set_time_limit(240s)
  tab = open_draft(2, placed(2, Plan { small: "C", middling: "B", big: "A", drops: "B B C" }))
  advice = tab.texts(css(".advice"))
  fail_a_try(tab)
  put(tab, "Soap on B: 2 drops", "Tip C: small sac")
  breathe_until_crying(tab)
  expect choices(tab) == ["Next tray", "Keep tinkering", "Less soap"]
    and tab.is_focused("Next tray")
  before = saved(tab)
  turn_by(tab, "Less soap")
  expect title(tab) == "Three's a crowd, 1 drop short" and tab.texts(css(".advice")) == advice
  expect parts_shown(tab) == ["Tip A: bare", "Tip B: bare", "Tip C: bare"]
  for size in ["small", "middling", "big"] {
    expect tab.attribute("Tray: {size} sac", "aria-description") == "1 left"
  }

  expect soap_left(tab) == "2 left" and margin_of(tab).is_empty()
  expect selected_tray(tab) == "Tray 2, solved"

  assemble(tab, bare_crowd())
  fail_a_try(tab)
  expect margin_of(tab) == ["1. On breath 1, C squeezed harder than B, and emptied itself into it."]
  expect not tab.is_visible("Nudge one part")
  for tip in ["Tip B: middling sac", "Tip C: small sac"] { put(tab, "Tray: soap", tip) }
  fail_a_try(tab)
  expect margin_of(tab).map(words => words.ends_with("furthest")) == [false, true]
  tab.click(note(2))
  expect readings(tab) == ["Try 2, breath 2 in, step 256 of 256", "A 105%, B 112%, C closed"]
  tab.click("Start from this")
  tab.click(note(2))
  tab.click("Back")
  tab.click("Nudge one part")
  breathe_until_crying(tab)
  wait(10s)
  expect choices(tab) == ["Next tray", "Keep tinkering"] and saved(tab) == before
  turn_by(tab, "Next tray")
  expect title(tab) == "The peg" and soap_left(tab) == "1 left"

  for _ in 0..2 {
    turn_to(tab, 2)
    expect title(tab) == "Three's a crowd" and not tab.is_visible("All the soap")
    expect parts_shown(tab) == [
      "Tip A: big sac",
      "Tip B: middling sac",
      "Soap on B: 1 drop",
      "Tip C: small sac",
      "Soap on C: 2 drops",
    ]

    expect margin_of(tab)
      == ["1. On breath 2, C squeezed harder than B, and emptied itself into it."]
    tab.reload()
  }
}

test "a tray can be short of its only drop, and then has no less to offer" {
  set_time_limit(120s)
  tab = open_draft(7, placed(7, Plan {
    small: "D",
    middling: "C",
    big: "A B",
    drops: "D",
    pegs: "D",
    straws: "DE",
  }))

  breathe_until_crying(tab)
  turn_by(tab, "Less soap")
  expect title(tab) == "A branch to spare, 1 drop short" and not tab.is_visible("Tray: soap")
  assemble(tab, placed(7, Plan { small: "D", middling: "E", big: "A C", pegs: "D", straws: "ABC" }))
  breathe_until_crying(tab)
  wait(10s)
  expect choices(tab) == ["Next tray", "Keep tinkering"]
}

test "a dealt tray can be short too, and Next tray goes where it would have" {
  set_time_limit(120s)
  tab = open_saved([("progress", `{"solved":[10,11]}`), ("bookmark", "12")])
  assemble(tab, placed(12, Plan {
    small: "B C",
    middling: "D",
    big: "A",
    drops: "B C",
    pegs: "CD B",
  }))

  breathe_until_crying(tab)
  turn_by(tab, "Less soap")
  expect title(tab) == "Odds and ends, 1 drop short" and soap_left(tab) == "1 left"
  assemble(tab, placed(12, Plan {
    small: "C D",
    middling: "B",
    big: "A",
    drops: "D",
    pegs: "C CD",
  }))

  breathe_until_crying(tab)
  expect tab.stored(:local, "progress") == `{"solved":[10,11,12]}`
  turn_by(tab, "Next tray")
  expect selected_tray(tab) == "Tray 13" and title(tab) == "Odds and ends"
}

// The second tray, won with two drops on C and the third to spare, and then a drop short.
fn open_short_crowd() -> BrowserTab {
  tab = open_draft(2, placed(2, Plan { small: "C", middling: "B", big: "A", drops: "C C" }))
  breathe_until_crying(tab)
  turn_by(tab, "Less soap")
  expect soap_left(tab) == "2 left" and tab.is_visible("All the soap")
  tab
}

fn is_full_crowd_as_won(tab: BrowserTab) -> Bool {
  title(tab) == "Three's a crowd"
    and parts_shown(tab)
      == ["Tip A: big sac", "Tip B: middling sac", "Tip C: small sac", "Soap on C: 2 drops"]
    and soap_left(tab) == "1 left"
    and remark(tab) == "Move anything you like. Then hold the key to breathe in."
    and tab.count(css(".notes li, .caption, .offered, .all-the-soap")) == 0
}

test "All the soap turns back to the full tray, and that or a reload forgets the short one" {
  set_time_limit(240s)
  tab = open_short_crowd()

  // Another window has turned to the fifth tray.
  tab.store(:local, "bookmark", "5")
  before = saved(tab)
  assemble(tab, bare_crowd())
  fail_a_try(tab)
  tab.click(note(1))
  turn_by(tab, "All the soap")
  expect is_full_crowd_as_won(tab) and saved(tab) == before
  breathe_until_crying(tab)
  turn_by(tab, "Less soap")
  expect parts_shown(tab) == ["Tip A: bare", "Tip B: bare", "Tip C: bare"]
  expect margin_of(tab).is_empty()
  put(tab, "Tray: small sac", "Tip A: bare")
  tab.reload()
  turn_to(tab, 2)
  expect is_full_crowd_as_won(tab)
}

test "All the soap, or the tray's own tab, ends whatever is going on" {
  set_time_limit(240s)
  tab = open_short_crowd()
  assemble(tab, bare_crowd())
  own_tab = css("[role=tab][aria-selected=true]")
  match each("holding", "breathing", "crossed out") {
    "holding" => {
      tab.click("Tray: soap")
      tab.press_in(own_tab, "enter")
    }
    "breathing" => {
      breathe_in(tab)
      tab.click(own_tab)
    }
    else => {
      breathe_until_crossed_out(tab)
      tab.press_in("All the soap", "enter")
    }
  }

  wait(5s)
  expect is_full_crowd_as_won(tab) and tab.stored(:local, "margins") is none
}

test "on a short tray, a finger opens just the tab that it taps, and none in the space beside them" {
  set_time_limit(240s)
  tab = open_short_crowd()
  strip = tab.bounding_box(css("[role=tablist]"))
  tab.finger_down(css("[role=tablist]"), 5.0, strip.height - 5.0)
  tab.finger_up()
  expect tab.is_visible("All the soap") and tab.count(css(".turning")) == 0
  number = each(2, 3)
  tab.tap(css("[role=tab]:nth-child({number})"))
  expect tab.texts(css("h2")) == [dealer.tray(number).title, "Three's a crowd, 1 drop short"]
  wait(1s)
  turn_to(tab, 2)
  expect is_full_crowd_as_won(tab)
}

test "a short tray's cry can offer less again, and All the soap brings back every drop" {
  set_time_limit(240s)
  answer = dealer.tray(9).answer
  tab = open_draft(9, answer)
  won = parts_shown(tab)
  breathe_until_crying(tab)
  turn_by(tab, "Less soap")
  expect soap_left(tab) == "4 left"
  assemble(tab, placed(9, Plan {
    small: "A B",
    middling: "D E F",
    big: "C G",
    drops: "A B B B",
    pegs: "B AB",
    straws: "C",
  }))

  breathe_until_crying(tab)
  turn_by(tab, "Less soap")
  expect title(tab) == "A pair of lungs, 2 drops short" and soap_left(tab) == "3 left"
  turn_by(tab, "All the soap")
  expect title(tab) == "A pair of lungs" and parts_shown(tab) == won
  expect tab.count(css(".drawing .drop")) == 5
}

// The fourth tray has no soap, and the others can't be won with less.
test "a cry offers no tray that can't be won" {
  set_time_limit(120s)
  number = each(1, 4, 10)
  tab = open_draft(number, dealer.tray(number).answer)
  breathe_until_crying(tab)
  wait(10s)
  expect choices(tab) == ["Next tray", "Keep tinkering"]
}

test "a cry on a short tray doesn't bring back a tick that another window has cleared" {
  set_time_limit(120s)
  tab = open_draft(2, dealer.tray(2).answer)
  breathe_until_crying(tab)
  turn_by(tab, "Less soap")
  tab.store(:local, "progress", `{"solved":[]}`)
  assemble(tab, placed(2, Plan { small: "C", middling: "B", big: "A", drops: "C C" }))
  breathe_until_crying(tab)
  expect tab.stored(:local, "progress") == `{"solved":[]}` and tab.count(css(".solved")) == 0
}

// They're all in the window, and clear of each other and of whatever `others` picks out.
fn are_clear(tab: BrowserTab, parts: Str, others: Str, window: BoundingBox) -> Bool {
  boxes = tab.bounding_boxes(css(parts))
  all = boxes + tab.bounding_boxes(css(others))
  not boxes.is_empty()
    and boxes.all(box => is_inside(box, window) and all.count(it => not are_apart(it, box)) == 1)
}

// The seventh tray has the longest title of those that can be short, and the eighth is the fullest
// of those with two lines of advice.
test "the cry's buttons and All the soap are in view and uncovered, on a wide page or a phone" {
  set_time_limit(240s)
  window = each(desktop, phone)
  number = each(7, 8)
  tab = open_draft(number, dealer.tray(number).answer)
  resize_to(tab, window)
  breathe_until_crying(tab)
  expect choices(tab).size == 3
  expect are_clear(tab, ".afterward button", ".trace, .tray, .baby, .remark", window)
  turn_by(tab, "Less soap")
  var sacs_only = dealer.tray(number).answer
  for index, part in sacs_only.parts() {
    if not part.is_sac() { sacs_only.move(index, none) }
  }

  assemble(tab, sacs_only)
  expect are_clear(tab, ".all-the-soap, .key", "header, .tray, .spot", window)
  breathe_until_crossed_out(tab)
  expect are_clear(tab, ".all-the-soap, .key", ".sac, .drawing .label, .notes .hand", window)
  expect not tab.overflows_horizontally(css("html"))
}
