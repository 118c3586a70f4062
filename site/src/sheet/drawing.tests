import test_tabs { becomes_true, css, wait }
import ../playing { breathe_in, open_pair, pressure }

with test_tabs

test "breathing in sends air down every tube, and drains the fluid" {
  tab = open_pair()
  expect tab.count(css(".sac .fluid")) == 2 and tab.count(css(".current")) == 0
  tab.key_down("space")
  wait(3s)
  expect tab.count(css(".sac .fluid")) == 0 and tab.count(css(".sac .air")) == 2
  expect tab.count(css(".current.inward")) == 3 and tab.count(css(".stolen")) == 0
}

test "on the way out, the small sac shivers, and its air is drawn going to the lower number" {
  tab = open_pair()
  breathe_in(tab)
  expect becomes_true(5s, () => tab.count(css("[data-letter=B] .stealing")) == 1)
  wait(300ms)
  expect tab.count(css("[data-letter=A] .shivering")) == 1
  expect tab.count(css("[data-tube=A]:not(.inward)")) == 1
  expect tab.count(css("[data-tube=B].inward.stolen")) == 1
  expect (pressure(tab, "A") else 0) > (pressure(tab, "B") else 999)
}
