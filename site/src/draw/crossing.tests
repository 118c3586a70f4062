import test_tabs { BrowserTab, css }
import ../playing { breathe_until_crossed_out, open_pair, pressure }

with test_tabs

test "the first tray's crossing is behind its words, and the closed sac's number is large" {
  tab = open_pair()
  breathe_until_crossed_out(tab)
  expect pressure(tab, "A") == 55 and pressure(tab, "B") == 33
  for word in ["55", "33", "thief!", "A", "B"] {
    expect tab.count(css(".crossing ~ g .label[data-text='{word}']")) == 1
  }

  expect size_of(tab, "[data-letter=A] .pressure") == size_of(tab, "[data-letter=A] .letter")
}

fn size_of(tab: BrowserTab, writing: Str) -> Text {
  placement = tab.attribute(css("{writing} .label"), "transform") else panic("it isn't placed")
  placement.cut(' ').0
}
