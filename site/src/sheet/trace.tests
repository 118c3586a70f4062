// The figures come from a separate model of this try. Its sacs hold 403,600 when comfortably full.
// At the turns of the breaths they have 590,398, 360,585, 591,943, 329,512, 591,933 and 295,330.
import test_tabs { becomes_true, css, role, wait }
import ../rules/helpers { bare_pair, coated_pair }
import ../testing/opening { open_draft }
import ../testing/playing { breathe_in, breathe_until_crying }

with test_tabs

test "the trace and the ledger follow the first breath" {
  tab = open_draft(1, coated_pair)
  expect tab.texts(css(".ledger")) == ["not a peep yet"] and tab.count(css(".trace .line")) == 0
  breathe_in(tab)
  wait(8s)
  expect tab.texts(css(".ledger")) == ["29 ml in = 18 in the sacs + 11 breathed out"]
  drawn = tab.attribute(css(".trace .line"), "d") else ""
  expect drawn.contains("L111.2 19.7") and drawn.ends_with("L240.0 29.9")
  expect tab.count(css(".trace .held")) == 1 and tab.count(css(".cry")) == 0
}

test "three breaths end in a cry" {
  tab = open_draft(1, coated_pair)
  breathe_until_crying(tab)
  expect tab.texts(css(".ledger")) == ["54 ml in = 14 in the sacs + 40 breathed out"]
  expect tab.count(css(".trace .held")) == 3 and tab.count(css(".cry")) == 1
  expect tab.is_visible(role(:img, "The baby, pink and roaring"))
  expect tab.name_of(css(".trace > svg")) == "3 of 3 breaths held"
}

test "the baby sleeps through a failed try" {
  tab = open_draft(1, bare_pair)
  breathe_in(tab)
  expect becomes_true(5s, () => tab.count(css(".crossing")) == 1)
  expect tab.is_visible(role(:img, "The baby, safe and asleep"))
  expect tab.count(css(".trace .held, .cry")) == 0
  expect tab.name_of(css(".trace > svg")) == "0 of 3 breaths held"
}
