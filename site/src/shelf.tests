import json
import random
import test_tabs { BrowserTab, becomes_true, css, open_tab, wait }
import ./rules/helpers { bare_pair, botch, coated_pair, placed }
import ./rules/plan { Plan }
import ./testing/opening { no_soap, open_draft, open_noted, open_saved, working }
import ./testing/playing { assemble, breathe_until_crossed_out, fail_a_try, note, put, turn_to }
import ./testing/reading { margin_of, parts_shown, readings, selected_tray, thieves }

with test_tabs

test "a half-made arrangement is still there after a reload" {
  tab = open_saved([])
  assemble(tab, coated_pair)
  tab.reload()
  expect tab.is_visible("Soap on A: 2 drops") and tab.is_visible("Tip B: big sac")
}

test "whatever two windows do to their trays, a later visit finds both as they were left" {
  set_time_limit(120s)
  var rng = random.new(each(0..2))
  windows = [(open_tab("/"), 7), (open_tab("/"), 10)]
  for (tab, number) in windows { turn_to(tab, number) }
  for _ in 0..30 {
    for (tab, _) in windows {
      kind = if rng.chance(0.4) { ".hollow" } else { ".spot" }
      tab.click(css("{kind}:nth-of-type({rng.between(1, tab.count(css(kind)))})"))
    }
  }

  later = open_tab("/")
  for (tab, number) in windows {
    tab.press("escape")
    turn_to(later, number)
    expect tab.count(css(".spot.filled")) > 0 and parts_shown(later) == parts_shown(tab)
  }

  expect later.count(css(".solved")) == 0
}

test "a margin and its nudge outlast a reload, and only a crossed-out try adds to it" {
  set_time_limit(120s)
  first_two: List<Text> = [
    "1. On breath 1, A squeezed harder than B, and emptied itself into it. furthest",
    "2. A emptied into B on breath 1.",
  ]

  tab = open_draft(1, bare_pair)
  fail_a_try(tab)
  breathe_until_crossed_out(tab)
  tab.reload()
  expect margin_of(tab) == first_two and tab.is_visible("Nudge one part")
  expect tab.count(css(".notes .lost")) == 2 and tab.count(css(".notes .kept")) == 2
  tab.key_down("space")
  wait(500ms)
  tab.reload()
  tab.key_up("space")
  expect margin_of(tab) == first_two
  fail_a_try(tab)
  expect margin_of(tab) == first_two + ["3. A into B, breath 1."]
  turn_to(tab, 2)
  expect margin_of(tab).is_empty() and not tab.is_visible("Nudge one part")
}

test "a peg that comes off a crossed-out page is saved as gone, and its note is saved with it on" {
  set_time_limit(120s)
  tab = open_saved([])
  turn_to(tab, 3)
  assemble(tab, placed(3, Plan { small: "A", big: "B C", pegs: "A" }))
  breathe_until_crossed_out(tab)
  tab.drag("Tube to A: pinched", "Tray: peg")
  wait(5s)
  expect parts_shown(tab) == ["Tip A: small sac", "Tip B: big sac", "Tip C: big sac"]
  expect tab.attribute("Tray: peg", "aria-description") == "1 left" and margin_of(tab).size == 1
  expect tab.stored(:local, "drafts") == `{"places":[[3,[2,4,5,null,null]]]}`
  expect tab.stored(:local, "margins")
    == `{"notes":[[3,[{"places":[2,4,5,null,2],"tip":2,"breath":2,"cause":"breathed_away"}]]]}`
}

// Each note's words, and the color, size and drops of each sac in its sketch.
fn margin_in_full(tab: BrowserTab) -> List<Text> {
  var shown = margin_of(tab)
  for place in 1..=shown.size {
    sketch = ".notes li:nth-child({place}) .note > svg"
    for sac in 1..=tab.count(css("{sketch} > g")) {
      group = "{sketch} > g:nth-of-type({sac})"
      for name in ["class", "r"] {
        shown.push(tab.attribute(css("{group} > :first-child"), name) else "")
      }

      shown.push("{tab.count(css("{group} .dot"))} drops")
    }
  }

  shown
}

// A sac that never drains is lost while the key is held, and the others between keystrokes.
test "however a try fails, and whenever the visit ends, its note comes back once, as it was" {
  set_time_limit(120s)
  failing = each(
    Plan { small: "A", big: "B C", pegs: "A" },
    Plan { small: "A", big: "B C", drops: "B", pegs: "BC" },
    Plan { small: "B", big: "A C", drops: "A", pegs: "BC" },
    Plan { small: "C", big: "B A", drops: "C", pegs: "BC" },
  )

  tab = open_draft(3, placed(3, failing))
  breathe_until_crossed_out(tab)
  written = margin_in_full(tab)
  expect margin_of(tab).size == 1 and margin_on_a_later_visit(3) == written
  wait(5s)
  expect margin_on_a_later_visit(3) == written
  put(tab, css(".spot[aria-label$=pinched]"), "Tray: peg")
  put(tab, css(".spot:first-of-type"), css(".spot[aria-label^='Tip C']"))
  turn_to(tab, 1)
  expect margin_on_a_later_visit(3) == written
}

fn margin_on_a_later_visit(number: Int) -> List<Text> {
  later = open_tab("/")
  turn_to(later, number)
  shown = margin_in_full(later)
  later.close()
  shown
}

test "of two windows that fail on one tray, the later keeps its margin, whichever page turns last" {
  set_time_limit(120s)
  earlier = open_saved([])
  assemble(earlier, bare_pair)
  elsewhere = open_saved([])
  turn_to(elsewhere, 2)
  assemble(elsewhere, botch(2))
  later = open_saved([])
  turn_to(later, 1)
  put(later, "Tip A: small sac", "Tip B: big sac")
  fail_a_try(earlier)

  // Both breathe at once, and one is let go a little before the other.
  for tab in [earlier, later] { tab.key_down("space") }
  wait(3s)
  earlier.key_up("space")
  wait(500ms)
  later.key_up("space")
  expect becomes_true(5s, () => later.count(css(".crossing")) == 1)
  later.press("escape")
  expect earlier.count(css(".crossed_out")) == 1
  fail_a_try(elsewhere)
  turn_to(earlier, 3)

  expect margin_of(later)
    == ["1. On breath 1, B squeezed harder than A, and emptied itself into it."]
  expect margin_on_a_later_visit(1) == margin_in_full(later)
  expect margin_on_a_later_visit(2) == margin_in_full(elsewhere)
}

// The first two keys are as the page wrote them before it kept margins.
test "with no notes saved, or damaged ones, every tick and arrangement is still there" {
  var stored: List<(Text, Text)> = [
    ("progress", `{"solved":[1,2]}`),
    ("drafts", `{"places":[[1,[2,3,null,null]],[3,[2,null,5,2,null]]]}`),
  ]

  damaged = each<Text?>(none, `{"notes":[[3,[{"pla`, `{"notes":[[3,[{"tip":99}]]]}`)
  if damaged is some(text) { stored.push(("margins", text)) }
  tab = open_saved(stored)
  expect tab.texts(css("h2")) == ["The peg"] and margin_of(tab).is_empty()
  expect parts_shown(tab)
    == ["Tip A: small sac", "Soap on A: 1 drop", "Tip B: bare", "Tip C: big sac"]
  turn_to(tab, 1)
  fail_a_try(tab)
  expect margin_on_a_later_visit(1) == margin_in_full(tab)
  for (key, text) in stored[..2] { expect tab.stored(:local, key) == text }
  expect tab.count(css(".solved")) == 2
}

test "a saved note whose arrangement works is left out, and ticks nothing" {
  tab = open_noted(1, [working, no_soap])
  expect margin_of(tab) == ["1. On breath 1, A squeezed harder than B, and emptied itself into it."]
  expect tab.count(css(".solved")) == 0 and not tab.is_visible("Nudge one part")
}

test "a note that was saved blaming the wrong sac comes back blaming the right one" {
  blaming_f = `{"places":[6,9,10,11,3,5,3,5,6,6,null,8,10,11],"tip":9,"breath":1,`
    + `"cause":{"emptied_into":11}}`
  tab = open_noted(8, [blaming_f])
  expect margin_of(tab) == ["1. On breath 1, D squeezed harder than E, and emptied itself into it."]
  tab.click(note(1))
  expect readings(tab)[0] == "Try 1, breath 1 out, step 212 of 212" and thieves(tab) == ["E"]
}

test "a long margin of notes that name no sac is put right before any is shown" {
  tab = open_noted(1, List.filled(30, no_soap.replace(`"tip":2`, `"tip":99`)))
  expect margin_of(tab).last() == "30. A into B."
  wait(100ms)
  expect margin_of(tab)[0]
    == "1. On breath 1, A squeezed harder than B, and emptied itself into it. furthest"
}

test "a long margin opens on sound notes, and its older ones are checked even if it's left" {
  tab = open_noted(1, [working] + List.filled(199, no_soap) + List.filled(30, working))
  expect margin_of(tab).size == 4 and margin_of(tab).all(words => words.ends_with(". A into B."))
  if each(false, true) {
    turn_to(tab, 2)
    turn_to(tab, 1)
  }

  wait(100ms)
  expect margin_of(tab).last() == "199. A into B."
  expect margin_of(tab)[0].starts_with("1. ") and tab.count(css("li:first-child .furthest")) == 1
}

test "a reload stays on the tray that was turned to" {
  tab = open_tab("/")
  turn_to(tab, 7)
  tab.reload()
  expect selected_tray(tab) == "Tray 7"
}

test "a visit opens on whichever tray was last turned to, or the first unsolved if that's solved" {
  set_time_limit(120s)
  solved = [1, 2, 5, 9, 10]
  tab = open_saved([("progress", `{"solved":[1,2,5,9,10]}`)])
  for position in reverse 1..=10 {
    turn_to(tab, position)
    tab.reload()
    number = if position == 10 { 11 } else { position }
    expect selected_tray(tab) == "Tray {if solved.has(number) { 3 } else { number }}"
  }
}

test "a bookmark that no player could have left is ignored" {
  tab = open_saved([("progress", `{"solved":[1]}`), ("bookmark", each("0", "11", "seven"))])
  expect selected_tray(tab) == "Tray 2"
}

fn solved_before(number: Int) -> Text {
  json.fill(`{"solved":?}`, List.filled_by(number - 1, i => i + 1))
}

test "a tray that's half arranged, and left for a solved one, opens again unticked" {
  tab = open_saved([("progress", solved_before(14))])
  put(tab, css(".hollow:first-child"), "Tip A: bare")
  turn_to(tab, 1)
  tab.reload()
  expect selected_tray(tab) == "Tray 14" and tab.count(css(".spot.filled")) == 1
}

test "nothing that's shelved or read back touches the ticks" {
  set_time_limit(120s)
  number = each(2, 9, 14, 100)
  tab = open_saved([("progress", solved_before(number))])
  assemble(tab, botch(number))
  fail_a_try(tab)
  for position in [1, min(number, 10)] { turn_to(tab, position) }
  tab.reload()
  expect selected_tray(tab) == "Tray {number}" and margin_of(tab).size == 1
  expect tab.stored_keys(:local) == ["bookmark", "drafts", "margins", "progress"]
  expect tab.stored(:local, "progress") == solved_before(number)
}

const source: [u8] = embed "shelf.stet"

// The claim in app.stet covers slots, and Stet can't tell a slot's writes from direct ones.
test "the shelf saves only by slots" { expect not source.contains("Storage") }
