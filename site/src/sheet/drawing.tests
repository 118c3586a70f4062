import test_tabs { BrowserTab, becomes_true, css, wait }
import ../playing { breathe_in, open_coated_pair, open_pair, pressure }

with test_tabs

test "breathing in sends air down every tube, and drains the fluid" {
  tab = open_pair()
  expect tab.count(css(".sac .fluid")) == 2 and tab.count(css(".current")) == 0
  tab.key_down("space")
  wait(3s)
  expect tab.count(css(".sac .fluid")) == 0 and tab.count(css(".sac .air")) == 2
  expect tab.count(css(".current.inward")) == 3 and tab.count(css(".stolen")) == 0
}

test "on the way out, the small sac shivers, and its air is drawn going to the lower number" {
  tab = open_pair()
  breathe_in(tab)
  expect becomes_true(5s, () => tab.count(css("[data-letter=B] .stealing")) == 1)
  wait(300ms)
  expect tab.count(css("[data-letter=A] .shivering")) == 1
  expect tab.count(css("[data-tube=A]:not(.inward)")) == 1
  expect tab.count(css("[data-tube=B].inward.stolen")) == 1

  // An arrow's x runs along its tube, toward the sac.
  expect tab.attribute(css("[data-tube=A] .arrow"), "d") == "M5-7L-4 0 5 7"
  expect tab.attribute(css("[data-tube=B] .arrow"), "d") == "M-5-7L4 0-5 7"
  expect (pressure(tab, "A") else 0) > (pressure(tab, "B") else 999)
}

fn scale_of(tab: BrowserTab, selector: Str) -> F64 {
  transform = tab.attribute(css(selector), "transform") else ""
  (_, some(rest)) = transform.cut_text("scale(") else panic("it isn't scaled")
  rest.cut(')').0.to_float() else panic("its scale isn't a number")
}

// The coated sac goes from 60% full of fluid to 146% full of air, and 100% is 42 units in radius.
test "a sac is drawn as large as what it holds, and the wash spreads from nothing" {
  tab = open_coated_pair()
  (sac, blot) = ("[data-letter=A] .body > g", ".wash > g:first-child")
  expect scale_of(tab, sac) == 32.5 and scale_of(tab, blot) == 0.0
  tab.key_down("space")
  wait(3s)
  expect 50.7 <= scale_of(tab, sac) <= 50.9 and scale_of(tab, blot) > 1.0
}
