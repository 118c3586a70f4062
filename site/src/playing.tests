// What the page's tests share.
import json
import test_tabs { BoundingBox, BrowserTab, becomes_true, css, open_blank_tab, open_tab, wait }
import ./rules/arrangement { Arrangement }
import ./rules/drafts { Drafts }
import ./rules/helpers { finish, leaf_of }
import ./rules/margins { Margins }
import ./rules/names { part_name, tip_name, tube_name }

pub fn put(tab: BrowserTab, from: Str, to: Str) {
  tab.click(from)
  tab.click(to)
}

pub fn turn_to(tab: BrowserTab, number: Int) {
  tab.click(css("[role=tab]:nth-child({number})"))
  wait(1s)
}

// What the open tray's tab says, such as "Tray 2" or "Tray 1, solved".
pub fn selected_tray(tab: BrowserTab) -> Text {
  tab.texts(css("[role=tab][aria-selected=true]"))[0].replace(" ,", ",")
}

// Clicks each part from the tray to its place, in order.
pub fn assemble(tab: BrowserTab, wanted: Arrangement) {
  var so_far = wanted.cleared()
  for index, piece in wanted.pieces {
    at = piece.at else continue
    place = if piece.part.is_for_tube() { tube_name(so_far, at) } else { tip_name(so_far, at) }
    put(tab, "Tray: {part_name(piece.part)}", place)
    so_far.move(index, at)
  }
}

// One of the first ten trays, with its parts in these places.
pub fn open_arranged(number: Int, wanted: Arrangement) -> BrowserTab {
  tab = open_tab("/")
  tab.set_frame_rate(10)
  turn_to(tab, number)
  assemble(tab, wanted)
  tab
}

// The same, but as an earlier visit left it, which is quicker.
pub fn open_draft(number: Int, wanted: Arrangement) -> BrowserTab {
  var drafts = Drafts {}
  drafts.keep(number, wanted)
  tab = open_saved([("drafts", json.encode(drafts))])
  turn_to(tab, number)
  tab
}

// A first visit to a browser that has these texts under these keys.
pub fn open_saved(saved: [(Text, Text)]) -> BrowserTab {
  tab = open_blank_tab()
  for (key, text) in saved { tab.store(:local, key, text) }
  tab.visit("/")
  tab.set_frame_rate(10)
  tab
}

// Notes on the first tray, as the page has always saved them. A is small and B is big. With a drop
// on A the try lasts 489 steps, with no soap it lasts 232, and with both drops on A it works.
pub const one_drop = `{"places":[2,3,2,null],"tip":2,"breath":2,"cause":{"emptied_into":3}}`
pub const no_soap = `{"places":[2,3,null,null],"tip":2,"breath":1,"cause":{"emptied_into":3}}`
pub const untrue = `{"places":[2,3,2,2],"tip":2,"breath":2,"cause":{"emptied_into":3}}`

// A visit to the first tray, with these notes saved.
pub fn open_noted(notes: [Str]) -> BrowserTab {
  open_saved([("margins", `{"notes":[[1,[` + notes.join(",") + "]]]}")])
}

// The letters of the sacs that are marked "thief!".
pub fn thieves(tab: BrowserTab) -> List<Text> {
  letters: List<Text> = ["A", "B", "C", "D", "E", "F", "G"]
  letters.filter(letter => tab.count(css("[data-letter={letter}] .accusation")) > 0)
}

// The first tray, with the small sac at A and the big one at B.
pub fn open_pair() -> BrowserTab {
  tab = open_tab("/")
  tab.set_frame_rate(10)
  put(tab, "Tray: small sac", "Tip A: bare")
  put(tab, "Tray: big sac", "Tip B: bare")
  tab
}

// What each of the drawing's buttons says is there.
pub fn parts_shown(tab: BrowserTab) -> List<Text> {
  List.filled_by(tab.count(css(".spot")), i => tab.name_of(css(".spot:nth-of-type({i + 1})")))
}

// The name of the button whose part has been picked up.
pub fn in_hand(tab: BrowserTab) -> Text? {
  pressed = css(".handle[aria-pressed=true]")
  if tab.count(pressed) == 0 { none } else { tab.name_of(pressed) }
}

// The number that's written in a sac.
pub fn pressure(tab: BrowserTab, letter: Str) -> Int? {
  (try tab.attribute(css("[data-letter={letter}] .pressure .label"), "data-text")).to_int()
}

pub fn open_coated_pair() -> BrowserTab {
  tab = open_pair()
  for _ in 0..2 { put(tab, "Tray: soap", "Tip A: small sac") }
  tab
}

pub fn remark(tab: BrowserTab) -> Text { tab.texts(css(".remark"))[0] }

fn says(tab: BrowserTab, words: Str) -> Bool { remark(tab).lower_ascii().contains(words) }

pub fn breathe_in(tab: BrowserTab) {
  tab.key_down("space")
  expect becomes_true(10s, () => says(tab, "let go"))
  tab.key_up("space")
}

pub fn breathe_until_crying(tab: BrowserTab) {
  for _ in 0..3 { breathe_in(tab) }
  expect becomes_true(10s, () => remark(tab).starts_with("Three breaths"))
}

pub fn breathe_until_crossed_out(tab: BrowserTab) {
  while tab.count(css(".crossing")) == 0 {
    tab.key_down("space")
    expect becomes_true(10s, () => says(tab, "let go") or says(tab, "no harm"))
    tab.key_up("space")
    expect becomes_true(10s, () => says(tab, "hold") or says(tab, "no harm"))
  }
}

// This waits for the page to turn too.
pub fn fail_a_try(tab: BrowserTab) {
  breathe_until_crossed_out(tab)
  wait(5s)
}

pub fn is_inside(inner: BoundingBox, outer: BoundingBox) -> Bool {
  outer.x <= inner.x <= outer.x + outer.width - inner.width
    and outer.y <= inner.y <= outer.y + outer.height - inner.height
}

pub fn are_apart(a: BoundingBox, b: BoundingBox) -> Bool {
  not (-a.width < a.x - b.x < b.width and -a.height < a.y - b.y < b.height)
}

// A visit to a lesson, with one note saved, which is of this arrangement.
pub fn open_failed(number: Int, failing: Arrangement) -> BrowserTab {
  var played = leaf_of(number, failing), margins = Margins {}
  finish(edit played)
  margins.keep(number, played.setbacks_so_far())
  open_saved([("margins", json.encode(margins)), ("bookmark", "{number}")])
}

// The note that's at this place in the margin, counting from 1.
pub fn note(place: Int) -> Text { css(".notes li:nth-child({place}) button") }

// A look back's caption, and its line of sacs.
pub fn readings(tab: BrowserTab) -> List<Text> { tab.texts(css(".caption, .nearness")) }
