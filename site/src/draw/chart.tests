import test_tabs { css }
import ../rules/helpers { unpegged_seven }
import ../testing/opening { no_soap, open_noted, saved_note }
import ../testing/playing { note }
import ../testing/screens { desktop, resize_to }

with test_tabs

test "the chart draws each sac's air at every step, with a line at a sixth and a mark that moves" {
  tab = open_noted(1, [no_soap])
  tab.click(note(1))
  expect tab.texts(css(".strip")) == ["A", "B"]
  for (letter, at_110, at_207) in [("A", 144, 75), ("B", 145, 106)] {
    drawn = tab.attribute(css("[data-sac={letter}] .air"), "d") else ""
    expect drawn.bytes.count(c => c == 'L') == 232
    expect drawn.contains("L110-{at_110}.") and drawn.contains("L207-{at_207}.")
    expect tab.attribute(css("[data-sac={letter}] .sixth"), "d") == "M0-16.7H232"
  }

  expect tab.count(css(".now[d^='M232 ']")) == 2
  tab.press("pagedown")
  expect tab.count(css(".now[d^='M207 ']")) == 2
}

test "no two of seven lines cross, and they all fit above the buttons" {
  set_time_limit(120s)
  tab = open_noted(9, [saved_note(unpegged_seven)])
  resize_to(tab, desktop)
  tab.click(note(1))
  expect tab.texts(css(".strip")) == ["A", "B", "C", "D", "E", "F", "G"]
  boxes = tab.bounding_boxes(css(".strip .air, .leaving"))
  for box in boxes { expect boxes.count(other => other.overlaps(box)) == 1 }
}
