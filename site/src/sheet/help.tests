import test_tabs { css }
import ../playing { breathe_until_crying, fail_a_try, open_pair }

test "after two failures, nudges say what they move and lead to a cry" with test_tabs {
  tab = open_pair()
  fail_a_try(tab)
  expect not tab.is_visible("Nudge one part")
  fail_a_try(tab)
  tab.click("Nudge one part")
  expect tab.texts(css(".help p")) == ["Moved soap to A."] and tab.is_visible("Soap on A: 1 drop")
  for _ in 0..2 { tab.click("Nudge one part") }
  expect tab.texts(css(".help p")) == ["Nothing to move. Breathe!"]
  breathe_until_crying(tab)
}
