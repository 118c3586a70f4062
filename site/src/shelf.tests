import test_tabs { BrowserTab, css, wait }
import ./playing { breathe_until_crossed_out, fail_a_try, open_pair, turn_to }

with test_tabs

fn margin_of(tab: BrowserTab) -> List<Text> { tab.texts(css(".notes li")) }

test "a margin and its nudge outlast a reload, and only a crossed-out try adds to it" {
  set_time_limit(120s)
  first_two: List<Text> = [
    "1. On breath 1, A squeezed harder than B, and emptied itself into it.",
    "2. A emptied into B on breath 1.",
  ]

  tab = open_pair()
  fail_a_try(tab)
  breathe_until_crossed_out(tab)
  tab.reload()
  expect margin_of(tab) == first_two and tab.is_visible("Nudge one part")
  expect tab.count(css(".notes .lost")) == 2 and tab.count(css(".notes .kept")) == 2
  tab.key_down("space")
  wait(500ms)
  tab.reload()
  tab.key_up("space")
  expect margin_of(tab) == first_two
  fail_a_try(tab)
  expect margin_of(tab) == first_two + ["3. A into B, breath 1."]
  turn_to(tab, 2)
  expect margin_of(tab).is_empty() and not tab.is_visible("Nudge one part")
}
