// What a player does in a page test.
import test_tabs { BrowserTab, becomes_true, css, wait }
import ../rules/arrangement { Arrangement }
import ../rules/names { part_name, tip_name, tube_name }
import ./reading { remark }

pub fn turn_to(tab: BrowserTab, number: Int) {
  tab.click(css("[role=tab]:nth-child({number})"))
  wait(1s)
}

pub fn put(tab: BrowserTab, from: Str, to: Str) {
  tab.click(from)
  tab.click(to)
}

// Clicks each part from the tray to its place, in order.
pub fn assemble(tab: BrowserTab, wanted: Arrangement) {
  var so_far = wanted.cleared()
  for index, piece in wanted.pieces {
    at = piece.at else continue
    place = if piece.part.is_for_tube() { tube_name(so_far, at) } else { tip_name(so_far, at) }
    put(tab, "Tray: {part_name(piece.part)}", place)
    so_far.move(index, at)
  }
}

pub fn breathe_in(tab: BrowserTab) {
  tab.key_down("space")
  expect becomes_true(10s, () => says(tab, "let go"))
  tab.key_up("space")
}

pub fn breathe_until_crying(tab: BrowserTab) {
  for _ in 0..3 { breathe_in(tab) }
  expect becomes_true(10s, () => remark(tab).starts_with("Three breaths"))
}

pub fn breathe_until_crossed_out(tab: BrowserTab) {
  while tab.count(css(".crossing")) == 0 {
    tab.key_down("space")
    expect becomes_true(10s, () => says(tab, "let go") or says(tab, "no harm"))
    tab.key_up("space")
    expect becomes_true(10s, () => says(tab, "hold") or says(tab, "no harm"))
  }
}

// This waits for the page to turn too.
pub fn fail_a_try(tab: BrowserTab) {
  breathe_until_crossed_out(tab)
  wait(5s)
}

fn says(tab: BrowserTab, words: Str) -> Bool { remark(tab).lower_ascii().contains(words) }

// The note that's at this place in the margin, counting from 1.
pub fn note(place: Int) -> Text { css(".notes li:nth-child({place}) button") }
