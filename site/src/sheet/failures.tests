// When a try fails, and what the page then says of it.
import test_tabs { css, wait }
import ../rules/helpers { placed }
import ../rules/plan { Plan }
import ../testing/opening { open_draft, open_noted, saved_note }
import ../testing/playing { breathe_until_crossed_out, note }
import ../testing/reading { margin_of, readings, remark, ringed, selected_tray, thieves }

with test_tabs

test "a sac that never drained is wet and ringed, and no sac is a thief" {
  tab = open_noted(3, [saved_note(placed(3, Plan { small: "B", big: "A C", pegs: "BC" }))])
  tab.click(note(1))
  expect readings(tab) == ["Try 1, breath 1 in, step 110 of 110", "A 140%, B wet, C 116%"]
  expect ringed(tab) == ["B"] and thieves(tab).is_empty()
}

test "a sac that's wet with the lungs full fails the try, though it would drain on the next step" {
  tab = open_draft(8, placed(8, Plan {
    small: "B C",
    middling: "A D",
    big: "E F",
    drops: "B C C D F",
    pegs: "C ABC",
    straws: "B",
  }))

  breathe_until_crossed_out(tab)
  expect margin_of(tab) == ["1. Too little air got through to B, and its fluid never drained."]
  tab.click(note(1))
  expect readings(tab)
    == ["Try 1, breath 1 in, step 110 of 110", "A 119%, B wet, C 116%, D 137%, E 136%, F 140%"]
  expect tab.count(css(".solved")) == 0
}

test "a sac that closes on the first breath in fails the try there, with the key still held" {
  tab = open_draft(7, placed(7, Plan {
    small: "E",
    middling: "D",
    big: "B C",
    drops: "E",
    pegs: "DE",
    straws: "D",
  }))

  tab.key_down("space")
  wait(3s)
  expect remark(tab) == "No harm done. It's only pencil."
  expect margin_of(tab) == ["1. On breath 1, E squeezed harder than D, and emptied itself into it."]
  tab.click(note(1))
  expect readings(tab) == ["Try 1, breath 1 in, step 72 of 72", "B 83%, C 82%, D 82%, E closed"]
}

test "a sac that closes gets no chance to reopen, and those that are still wet aren't ringed" {
  tab = open_draft(9, placed(9, Plan {
    small: "B E",
    middling: "C F G",
    big: "A D",
    drops: "B B C C E",
    pegs: "E G",
    straws: "A",
  }))

  tab.key_down("space")
  wait(3s)
  expect margin_of(tab) == ["1. On breath 1, B squeezed harder than A, and emptied itself into it."]
  tab.click(note(1))
  expect readings(tab)[0] == "Try 1, breath 1 in, step 59 of 59"
  expect readings(tab)[1].contains("D wet, E wet") and thieves(tab) == ["A"]
  expect ringed(tab) == ["B"] and tab.count(css(".ring")) == 1 and tab.count(css(".solved")) == 0
}

test "of two sacs that close on one step, the note is about the earlier letter" {
  tab = open_draft(8, placed(8, Plan { small: "B D", middling: "A F", big: "C E" }))
  breathe_until_crossed_out(tab)
  expect margin_of(tab) == ["1. On breath 1, B squeezed harder than C, and emptied itself into it."]
  expect ringed(tab) == ["B"] and thieves(tab) == ["C"]
  tab.click(note(1))
  expect readings(tab) == [
    "Try 1, breath 1 out, step 219 of 219",
    "A 104%, B closed, C 111%, D closed, E 112%, F 104%",
  ]
}

test "of three sacs that stay wet, the note is about the earliest letter" {
  tab = open_draft(9, placed(9, Plan { small: "B E", middling: "C D F", big: "A G", pegs: "ABCD" }))
  breathe_until_crossed_out(tab)
  expect margin_of(tab) == ["1. Too little air got through to B, and its fluid never drained."]
  expect ringed(tab) == ["B"] and thieves(tab).is_empty()
  tab.click(note(1))
  expect readings(tab) == [
    "Try 1, breath 1 in, step 110 of 110",
    "A 109%, B wet, C wet, D wet, E 141%, F 142%, G 142%",
  ]
}

test "a sac that closes on the very last step brings no cry and no tick" {
  set_time_limit(120s)
  tab = open_draft(6, placed(6, Plan {
    small: "A",
    middling: "B",
    big: "C",
    drops: "A",
    straws: "B",
  }))

  breathe_until_crossed_out(tab)
  expect tab.count(css(".cry")) == 0 and selected_tray(tab) == "Tray 6"
  expect tab.name_of(css(".trace > svg")) == "2 of 3 breaths held"
  expect margin_of(tab) == ["1. On breath 3, B squeezed harder than C, and emptied itself into it."]
  tab.click(note(1))
  expect readings(tab) == ["Try 1, breath 3 out, step 750 of 750", "A 45%, B closed, C 110%"]
  expect tab.texts(css(".ledger")) == ["77 ml in = 20 in the sacs + 57 breathed out"]
  expect tab.name_of(css(".trace > svg")) == "2 of 3 breaths held"
}
