// How a page test begins: with anything in storage, or for short with just a draft or some notes.
import json
import test_tabs { BrowserTab, open_blank_tab }
import ../rules/arrangement { Arrangement }
import ../rules/drafts { Drafts }
import ../rules/notes { note_on }
import ../rules/trial { play_out }
import ./playing { turn_to }

// A first visit to a browser that has these texts under these keys.
pub fn open_saved(stored: [(Text, Text)]) -> BrowserTab {
  tab = open_blank_tab()
  for (key, text) in stored { tab.store(:local, key, text) }
  tab.visit("/")
  tab.set_frame_rate(10)
  tab
}

// One of the first ten trays, with its parts where an earlier visit left them.
pub fn open_draft(number: Int, arrangement: Arrangement) -> BrowserTab {
  var drafts = Drafts {}
  drafts.keep(number, arrangement)
  tab = open_saved([("drafts", json.encode(drafts))])
  turn_to(tab, number)
  tab
}

// One of the first ten trays, with the notes that an earlier visit saved.
pub fn open_noted(number: Int, notes: [Str]) -> BrowserTab {
  margins = `{"notes":[[` + "{number},[{notes.join(",")}]" + "]]}"
  open_saved([("margins", margins), ("bookmark", "{number}")])
}

// Notes on the first tray, as the page has always saved them. A is small and B is big. With a drop
// on A the try lasts 489 steps, and with no soap it lasts 232. With both drops on A it works, so
// that note is damaged.
pub const one_drop = `{"places":[2,3,2,null],"tip":2,"breath":2,"cause":{"emptied_into":3}}`
pub const no_soap = `{"places":[2,3,null,null],"tip":2,"breath":1,"cause":{"emptied_into":3}}`
pub const working = `{"places":[2,3,2,2],"tip":2,"breath":2,"cause":{"emptied_into":3}}`

// The note that the page saves when this arrangement fails.
pub fn saved_note(failing: Arrangement) -> Text {
  written = note_on(play_out(failing), failing) else panic("the arrangement works")
  json.encode(written.saved())
}
