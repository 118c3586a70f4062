// Steps that the page's tests share.
import test_tabs { BrowserTab, css, open_tab }

pub fn put(tab: BrowserTab, from: Str, to: Str) {
  tab.click(from)
  tab.click(to)
}

// The first tray, with the small sac at A and the big one at B.
pub fn open_pair() -> BrowserTab {
  tab = open_tab("/")
  put(tab, "Tray: small sac", "Tip A: bare")
  put(tab, "Tray: big sac", "Tip B: bare")
  tab
}

// The number that's written in a sac.
pub fn pressure(tab: BrowserTab, letter: Str) -> Int? {
  (try tab.attribute(css("[data-letter={letter}] .pressure .label"), "data-text")).to_int()
}
