// Steps that the page's tests share.
import test_tabs { BrowserTab, css, open_tab, becomes_true, wait }

pub fn put(tab: BrowserTab, from: Str, to: Str) {
  tab.click(from)
  tab.click(to)
}

// The first tray, with the small sac at A and the big one at B.
pub fn open_pair() -> BrowserTab {
  tab = open_tab("/")
  tab.set_frame_rate(10)
  put(tab, "Tray: small sac", "Tip A: bare")
  put(tab, "Tray: big sac", "Tip B: bare")
  tab
}

// The number that's written in a sac.
pub fn pressure(tab: BrowserTab, letter: Str) -> Int? {
  (try tab.attribute(css("[data-letter={letter}] .pressure .label"), "data-text")).to_int()
}

pub fn open_coated_pair() -> BrowserTab {
  tab = open_pair()
  for _ in 0..2 { put(tab, "Tray: soap", "Tip A: small sac") }
  tab
}

pub fn remark(tab: BrowserTab) -> Text { tab.texts(css(".remark"))[0] }

pub fn breathe_in(tab: BrowserTab) {
  tab.key_down("space")
  expect becomes_true(10s, () => remark(tab).lower_ascii().contains("let go"))
  tab.key_up("space")
}

pub fn breathe_until_crying(tab: BrowserTab) {
  for _ in 0..3 { breathe_in(tab) }
  expect becomes_true(10s, () => remark(tab).starts_with("Three breaths"))
}

// Breathes until the try is crossed out, and waits for the page to turn.
pub fn fail_a_try(tab: BrowserTab) {
  while tab.count(css(".crossing")) == 0 {
    breathe_in(tab)
    expect becomes_true(10s, () => remark(tab).contains("Hold") or remark(tab).contains("No harm"))
  }

  wait(5s)
}
