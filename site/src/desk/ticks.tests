import test_tabs { css, wait }
import ../rules/helpers { bare_pair, coated_pair }
import ../testing/opening { open_draft }
import ../testing/playing { breathe_in, breathe_until_crying, fail_a_try }

with test_tabs

test "a solved tray is ticked, and a later visit opens at the next" {
  tab = open_draft(1, coated_pair)
  breathe_until_crying(tab)
  tab.press("enter")
  wait(1s)
  expect tab.texts(css("h2")) == ["Three's a crowd"]
  tab.reload()
  expect tab.texts(css("h2")) == ["Three's a crowd"]
  expect tab.count(css(".solved")) == 1 and tab.count(css("[role=tab]:first-child .solved")) == 1
}

test "a try that fails, or is rubbed out, doesn't tick its tray" {
  tab = open_draft(1, bare_pair)
  if each(true, false) {
    fail_a_try(tab)
  } else {
    breathe_in(tab)
    tab.press("escape")
  }

  expect tab.count(css(".solved")) == 0
  tab.reload()
  expect tab.texts(css("h2")) == ["Two sacs"] and tab.count(css(".solved")) == 0
}

test "a tick is added to one that another window saved during the try" {
  tab = open_draft(1, coated_pair)
  breathe_in(tab)
  tab.store(:local, "progress", `{"solved":[2]}`, is_heard: each(true, false))
  for _ in 0..2 { breathe_in(tab) }
  wait(10s)
  expect tab.stored(:local, "progress") == `{"solved":[2,1]}`
  tab.click("Next tray")
  wait(1s)
  expect tab.texts(css("h2")) == ["The peg"]
}
