import test_tabs { becomes_true, css, wait }
import ../rules/helpers { bare_pair, placed }
import ../rules/plan { Plan }
import ../testing/opening { open_draft }
import ../testing/playing { breathe_in, breathe_until_crying, fail_a_try, put }

test "after two failures, nudges say what they move and lead to a cry" with test_tabs {
  set_time_limit(120s)
  tab = open_draft(1, bare_pair)
  fail_a_try(tab)
  expect not tab.is_visible("Nudge one part")
  fail_a_try(tab)
  tab.click("Nudge one part")
  expect tab.texts(css(".help p")) == ["Moved soap to A."] and tab.is_visible("Soap on A: 1 drop")
  for _ in 0..2 { tab.click("Nudge one part") }
  expect tab.texts(css(".help p")) == ["Nothing to move. Breathe!"]
  breathe_until_crying(tab)
}

test "a nudge on a crossed-out page moves what it says, and the next move rubs out its report"
    with test_tabs {
  set_time_limit(120s)
  tab = open_draft(1, bare_pair)
  for _ in 0..2 { fail_a_try(tab) }
  breathe_in(tab)
  expect becomes_true(5s, () => tab.count(css(".crossing")) == 1)
  tab.click("Nudge one part")
  wait(1s)
  expect tab.texts(css(".help p")) == ["Moved soap to A."] and tab.is_visible("Soap on A: 1 drop")
  expect tab.count(css(".notes li")) == 3
  put(tab, "Tray: soap", "Tip B: big sac")
  expect not tab.is_visible("Moved soap to A.")
}

test "a nudge that makes two sacs change places names both" with test_tabs {
  tab = open_draft(2, placed(2, Plan { small: "A", middling: "B", big: "C" }))
  for _ in 0..2 { fail_a_try(tab) }
  tab.click("Nudge one part")
  expect tab.is_visible("Tip A: big sac") and tab.is_visible("Tip C: small sac")
  expect tab.texts(css(".help p")) == ["Moved a small sac to C, and a big sac to A."]
}
