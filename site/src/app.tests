import test_tabs { css, open_tab, wait }
import ./draw/handwriting { can_write }
import ./rules/arrangement { Part }
import ./rules/dealer
import ./testing/opening { open_saved }
import ./testing/playing { assemble, breathe_until_crying, turn_to }

test "handwriting can be read as text" with test_tabs {
  expect open_tab("/").texts(css("h1")) == ["The First Breath"]
}

test "the handwriting has every letter that the trays need" {
  tray = dealer.tray(each(1..=10))
  expect can_write(tray.title) and can_write(tray.advice)
}

test "the fullest tray and the key fit on one screen" with test_tabs {
  (width, height) = each((360, 740), (900, 700), (1366, 640))
  tab = open_tab("/")
  tab.resize(width, height)
  tab.click(css("[role=tab]:nth-child(9)"))
  wait(1s)
  for box in tab.bounding_boxes(css(".drawing, .hollow, .key, [role=tab]")) {
    expect box.x >= 0.0 and box.x + box.width <= F64(width)
    expect box.y >= 0.0 and box.y + box.height <= F64(height)
  }
}

test "clicking about at random breaks nothing" with test_tabs {
  set_time_limit(120s)
  open_tab("/").run_random_steps(60)
}

test "a tray's answer can be put together by clicks, and ends in a cry" with test_tabs {
  set_time_limit(240s)
  number = each(1..=10)
  answer = dealer.tray(number).answer
  tab = open_saved([])
  turn_to(tab, number)
  assemble(tab, answer)
  expect tab.texts(css(".hollow")).all(words => words.ends_with("none left"))
  for (part, selector) in [(Part.drop, ".drop"), (Part.peg, ".peg"), (Part.straw, ".straw")] {
    expect tab.count(css(".drawing {selector}")) == answer.parts().count(other => other == part)
  }

  breathe_until_crying(tab)
  expect tab.count(css(".cry")) == 1 and tab.count(css(".crossing, .current, .accusation")) == 0
  expect tab.count(css(".solved")) == 1
  expect tab.count(css("[role=tab]:nth-child({number}) .solved")) == 1
}

test "one dealt tray follows another, and each can be solved" with test_tabs {
  set_time_limit(240s)
  tab = open_saved([])
  tab.store(:local, "progress", `{"solved":[10,12]}`)
  turn_to(tab, 10)
  for number in [11, 13] {
    expect tab.texts(css("[role=tab][aria-selected=true]")) == ["Tray {number}"]
    assemble(tab, dealer.tray(number).answer)
    breathe_until_crying(tab)
    tab.click("Next tray")
    wait(1s)
  }

  expect tab.stored(:local, "progress") == `{"solved":[10,12,11,13]}`
}
