import test_tabs { BrowserTab, css }
import ../rules/helpers { bare_pair, botch, unpegged_seven }
import ../rules/trial { play_out }
import ../testing/opening { open_draft }
import ../testing/playing { breathe_until_crossed_out }
import ../testing/reading { pressure, thieves }
import ../testing/screens { are_apart, is_inside }

with test_tabs

test "the first tray's crossing is behind its words, and the closed sac's number is large" {
  tab = open_draft(1, bare_pair)
  breathe_until_crossed_out(tab)
  expect pressure(tab, "A") == 55 and pressure(tab, "B") == 33
  for word in ["55", "33", "thief!", "A", "B"] {
    expect tab.count(css(".crossing ~ g .label[data-text='{word}']")) == 1
  }

  expect size_of(tab, "[data-letter=A] .pressure") == size_of(tab, "[data-letter=A] .letter")
}

fn size_of(tab: BrowserTab, writing: Str) -> Text {
  placement = tab.attribute(css("{writing} .label"), "transform") else panic("it isn't placed")
  placement.cut(' ').0
}

// These lessons have one each of the seven trees.
test "on any tree, each word is clear of the crossing and of the other words" {
  set_time_limit(120s)
  number = each(1, 2, 4, 6, 7, 8, 9)
  arrangement = botch(number)
  tab = open_draft(number, arrangement)
  breathe_until_crossed_out(tab)

  // It's drawn after the crossing, on a patch or on its sac.
  expect tab.count(css(".crossing ~ g .label")) == tab.count(css(".drawing .label"))
  for tip in arrangement.tree.tips() {
    twig = "[data-letter={arrangement.tree.letters(tip)}]"
    for kind in [".bare", ".letter", ".pressure", ".accusation"] {
      label = "{twig} {kind} .label"
      if tab.count(css("{label} .patch")) == tab.count(css(label)) { continue }
      expect is_inside(tab.bounding_box(css(label)), tab.bounding_box(css("{twig} .skin")))
    }
  }

  words = tab.bounding_boxes(css(".drawing .label"))
  for strokes in tab.bounding_boxes(css(".drawing .label path")) {
    expect words.count(word => not are_apart(word, strokes)) == 1
  }

  trial = play_out(arrangement)
  :lost(sac) = trial.verdict else panic("the try wasn't lost")
  closed = "[data-letter={arrangement.tree.letters(trial.lungs.sacs[sac].tip)}]"
  expect size_of(tab, "{closed} .pressure") == size_of(tab, "{closed} .letter")
}

test "of five sacs that are swelling as a try is crossed out, only the one that's blamed is marked" {
  set_time_limit(120s)
  tab = open_draft(9, unpegged_seven)
  breathe_until_crossed_out(tab)
  expect thieves(tab) == ["B"]

  // No stroke of the crossing runs over an arrow.
  expect tab.count(css(".arrow")) == 13 and tab.count(css(".crossing ~ g .arrow")) == 13
}
