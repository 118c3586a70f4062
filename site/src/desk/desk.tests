import test_tabs { css, wait }
import ../rules/helpers { bare_pair, coated_pair }
import ../testing/opening { open_draft }
import ../testing/playing { breathe_in, breathe_until_crying }
import ../testing/reading { margin_of, parts_shown, pressure, remark, selected_tray }

with test_tabs

test "Escape, or reaching for a part, rubs out a try" {
  tab = open_draft(1, bare_pair)
  breathe_in(tab)
  expect pressure(tab, "A") != 30
  if each(true, false) { tab.press("escape") } else { tab.click("Tray: soap") }
  wait(5s)
  expect pressure(tab, "A") == 30
}

test "after a cry, the same arrangement can be tinkered with" {
  tab = open_draft(1, coated_pair)
  breathe_until_crying(tab)
  tab.click("Keep tinkering")
  wait(1s)
  expect tab.count(css(".cry, .notes li")) == 0 and tab.is_visible("Soap on A: 2 drops")
}

test "Escape ends a cry, and leaves the tray open, ticked and as it was won" {
  tab = open_draft(1, coated_pair)
  breathe_until_crying(tab)
  expect tab.count(css(".cry")) == 1
  tab.press("escape")
  wait(1s)
  expect tab.count(css(".cry")) == 0 and selected_tray(tab) == "Tray 1, solved"
  expect parts_shown(tab) == ["Tip A: small sac", "Soap on A: 2 drops", "Tip B: big sac"]
  expect margin_of(tab).is_empty() and tab.texts(css(".ledger")) == ["not a peep yet"]
  expect remark(tab) == "Move anything you like. Then hold the key to breathe in."
}
