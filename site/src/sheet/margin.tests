import test_tabs { becomes_true, css, wait }
import ../rules/helpers { bare_pair, botch, placed }
import ../rules/plan { Plan }
import ../testing/opening { no_soap, one_drop, open_draft, open_noted }
import ../testing/playing { breathe_in, breathe_until_crossed_out, fail_a_try, put }
import ../testing/reading { margin_of, pressure, remark, thieves }
import ../testing/screens { are_apart, is_inside, phone, resize_to }

with test_tabs

test "a failed try is crossed out, and the page turns with every part where it was" {
  tab = open_draft(1, bare_pair)
  put(tab, "Tray: soap", "Tip B: big sac")
  breathe_in(tab)
  expect becomes_true(5s, () => tab.count(css(".crossing")) == 1)
  expect remark(tab) == "No harm done. It's only pencil."
  expect tab.count(css("[data-letter=A] .closed")) == 1 and tab.count(css(".closed")) == 1
  expect becomes_true(4s, () => tab.count(css(".turning")) == 1)
  expect tab.count(css(".turning .crossing")) == 1 and tab.count(css(".crossing")) == 1
  wait(1s)
  expect tab.count(css(".crossing, .turning")) == 0
  expect pressure(tab, "A") == 30 and tab.is_visible("Soap on B: 1 drop")

  // In the note's sketch, it's the big sac that's kept, and that has the drop.
  expect tab.attribute(css(".notes .kept"), "r") == "80" and tab.count(css(".notes .lost")) == 1
  expect tab.count(css(".notes .dot")) == 1 and tab.count(css(".notes .kept ~ .dot")) == 1
  expect margin_of(tab) == ["1. On breath 1, A squeezed harder than B, and emptied itself into it."]
}

test "the notes grow terse, and follow what happened" {
  set_time_limit(120s)
  tab = open_draft(1, bare_pair)
  for _ in 0..2 { fail_a_try(tab) }
  put(tab, "Tray: soap", "Tip A: small sac")
  for _ in 0..2 { fail_a_try(tab) }
  put(tab, "Tip A: small sac", "Tip B: big sac")
  fail_a_try(tab)
  expect margin_of(tab) == [
    "2. A emptied into B on breath 1.",
    "3. A into B, breath 2. furthest",
    "4. A into B.",
    "5. B into A.",
  ]
}

test "a note is marked as the furthest once there are two, if an earlier visit saved them too" {
  expect open_noted(1, [one_drop]).count(css(".furthest")) == 0
  expect margin_of(open_noted(1, [one_drop, no_soap])) == [
    "1. On breath 2, A squeezed harder than B, and emptied itself into it. furthest",
    "2. A emptied into B on breath 1.",
  ]
}

test "the note tells a sac that blew itself out from one that never drained, or was robbed" {
  (plan, note) = each<(Plan, Text)>(
    (
      Plan { small: "A", big: "B C", pegs: "A" },
      "1. On breath 2, A blew its air up the windpipe, and closed.",
    ),
    (
      Plan { small: "B", big: "A C", drops: "A", pegs: "BC" },
      "1. Too little air got through to B, and its fluid never drained.",
    ),
    (
      Plan { small: "C", big: "B A", drops: "C", pegs: "BC" },
      "1. On breath 1, C squeezed harder than B, and emptied itself into it.",
    ),
  )

  tab = open_draft(3, placed(3, plan))
  fail_a_try(tab)
  expect margin_of(tab) == [note]
}

test "the ring, the crumpled sac and the note's sketch all pick out the sac that closed" {
  tab = open_draft(7, placed(7, Plan {
    small: "D",
    middling: "B",
    big: "C A",
    drops: "A",
    pegs: "A",
    straws: "D",
  }))

  breathe_in(tab)
  expect becomes_true(10s, () => tab.count(css(".crossing")) == 1)
  expect margin_of(tab) == ["1. On breath 1, D squeezed harder than C, and emptied itself into it."]
  expect tab.count(css("[data-letter=D] .closed")) == 1 and tab.count(css(".closed")) == 1
  expect tab.attribute(css(".crossing .ring"), "transform")
    == tab.attribute(css(".closed"), "transform")

  // D is the only small sac.
  expect tab.attribute(css(".notes .lost"), "r") == "{300.0 / 7.0}"
  expect tab.count(css(".notes .pinch")) == 1 and tab.count(css(".notes .widening")) == 1
}

test "a key that's still held doesn't start the next try" {
  tab = open_draft(1, bare_pair)
  breathe_in(tab)
  tab.key_down("space")
  wait(10s)
  tab.key_repeat("space")
  wait(1s)
  expect pressure(tab, "A") == 30 and tab.count(css(".notes li")) == 1
}

test "a page that's turned early doesn't turn again in the next try" {
  tab = open_draft(1, bare_pair)
  breathe_in(tab)
  expect becomes_true(5s, () => tab.count(css(".crossing")) == 1)
  tab.press("escape")
  tab.key_down("space")
  wait(6s)
  expect remark(tab).starts_with("Full.") and tab.count(css(".notes li")) == 1
}

test "a sac that's blamed as a breath goes in is marked as the thief" {
  tab = open_draft(2, placed(2, Plan { small: "C", middling: "B", big: "A", drops: "B B C" }))
  breathe_until_crossed_out(tab)
  expect margin_of(tab) == ["1. On breath 2, C squeezed harder than B, and emptied itself into it."]
  expect tab.count(css("[data-letter=B] .accusation")) == 1 and tab.count(css(".accusation")) == 1
}

// In each, another sac swells on the last step, but takes 5% or less of the closing sac's air.
test "a note blames the sac that took most, or the windpipe if none took a tenth" {
  set_time_limit(120s)
  (number, plan, note, marked) = each<(Int, Plan, Text, List<Text>)>(
    (
      8,
      Plan {
        small: "C D",
        middling: "E F",
        big: "A B",
        drops: "A B C C",
        pegs: "DE E",
        straws: "F",
      },
      "1. On breath 1, D squeezed harder than E, and emptied itself into it.",
      ["E"],
    ),
    (
      7,
      Plan { small: "A", middling: "E", big: "B C", drops: "B", pegs: "A", straws: "E" },
      "1. On breath 1, A squeezed harder than C, and emptied itself into it.",
      ["C"],
    ),
    (
      3,
      Plan { small: "A", big: "B C", pegs: "A" },
      "1. On breath 2, A blew its air up the windpipe, and closed.",
      [],
    ),
  )

  tab = open_draft(number, placed(number, plan))
  breathe_until_crossed_out(tab)
  expect margin_of(tab) == [note] and thieves(tab) == marked
}

test "on a phone, the newest note is in view while its try is crossed out, and then goes back" {
  set_time_limit(120s)
  tab = open_draft(1, bare_pair)
  resize_to(tab, phone)
  fail_a_try(tab)
  breathe_until_crossed_out(tab)
  for part in [".notes li:last-child .hand", ".drawing", ".key"] {
    expect is_inside(tab.bounding_box(css(part)), phone)
  }

  wait(5s)
  sketches = tab.bounding_boxes(css(".note > svg"))
  margin = tab.bounding_box(css(".notes"))
  expect sketches.size == 2 and sketches.all(sketch => is_inside(sketch, margin))
}

// A tray's first note is its longest.
test "on a phone, all that tells of a failure is in view and uncovered, on any tray" {
  set_time_limit(120s)
  number = each(1..=10)
  tab = open_draft(number, botch(number))
  resize_to(tab, phone)
  key = tab.bounding_box(css(".key"))
  breathe_until_crossed_out(tab)
  expect tab.bounding_box(css(".key")) == key
  others = tab.bounding_boxes(css(".drawing, .remark .hand svg, .tray, .key"))
  words = tab.bounding_boxes(css(".notes .hand svg"))
  expect (others + words).all(box => is_inside(box, phone))
  for word in words { expect others.all(other => are_apart(word, other)) }
}
