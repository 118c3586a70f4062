// What a page test reads back.
import test_tabs { BrowserTab, css }

pub const letters: List<Text> = ["A", "B", "C", "D", "E", "F", "G"]

// What the open tray's tab says, such as "Tray 2" or "Tray 1, solved".
pub fn selected_tray(tab: BrowserTab) -> Text {
  tab.texts(css("[role=tab][aria-selected=true]"))[0].replace(" ,", ",")
}

// What each of the drawing's buttons says is there.
pub fn parts_shown(tab: BrowserTab) -> List<Text> {
  List.filled_by(tab.count(css(".spot")), i => tab.name_of(css(".spot:nth-of-type({i + 1})")))
}

// The name of the button whose part has been picked up.
pub fn in_hand(tab: BrowserTab) -> Text? {
  pressed = css(".handle[aria-pressed=true]")
  if tab.count(pressed) == 0 { none } else { tab.name_of(pressed) }
}

// The number that's written in a sac.
pub fn pressure(tab: BrowserTab, letter: Str) -> Int? {
  (try tab.attribute(css("[data-letter={letter}] .pressure .label"), "data-text")).to_int()
}

// The letters of the sacs that are marked "thief!".
pub fn thieves(tab: BrowserTab) -> List<Text> {
  letters.filter(letter => tab.count(css("[data-letter={letter}] .accusation")) > 0)
}

// The letters of the sacs that the one ring is centered on.
pub fn ringed(tab: BrowserTab) -> List<Text> {
  center = tab.attribute(css(".crossing .ring"), "transform") else panic("the ring isn't placed")
  letters.filter(letter => tab.count(css("[data-letter={letter}] .sac[transform='{center}']")) > 0)
}

pub fn remark(tab: BrowserTab) -> Text { tab.texts(css(".remark"))[0] }

// The words of each note that's shown, with "furthest" after the one that's marked.
pub fn margin_of(tab: BrowserTab) -> List<Text> { tab.texts(css(".notes li")) }

// A look back's caption, and its line of sacs.
pub fn readings(tab: BrowserTab) -> List<Text> { tab.texts(css(".caption, .nearness")) }

// Each key in the browser's storage, and its text.
pub fn saved(tab: BrowserTab) -> List<(Text, Text?)> {
  tab.stored_keys(:local).map(key => (key, tab.stored(:local, key)))
}
