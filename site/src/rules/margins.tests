import random
import ./blame { Cause }
import ./helpers { finish }
import ./leaf { Leaf }
import ./notes { Note }
import ./trays { lessons }

// The notes that are left once they've all been checked.
fn recalled(margins: Margins, number: Int, tray: Tray) -> List<Note> {
  var opened = Leaf(tray)
  opened.recall(margins.open(number, tray))
  while not opened.margin.unchecked.is_empty() { opened.check_notes(2) }
  opened.margin.checked
}

test "any margin is read back as it was kept, and on no other tray" (lesson: u8, seed: Int) {
  number = Int(lesson) % 9 + 1
  var rng = random.new(seed), played = Leaf(lessons[number - 1]), margins = Margins {}
  for _ in 0..3 {
    for index in 0..played.arrangement.pieces.size {
      if rng.chance(0.8) {
        played.move(index, rng.choice(played.arrangement.places_for(index)))
      }
    }

    finish(edit played)
    played.start_over()
    margins.keep(number, played.margin)
  }

  saved = json.decode<Margins>(json.encode(margins))
  expect recalled(saved, number, played.tray) == played.margin.checked
  expect saved.open(number + 1, played.tray).size() == 0
}

// The first tray has a small sac, a big one and two drops, and its tips are 2 and 3.
const sound = `{"places":[2,3,null,null],"tip":2,"breath":1,"cause":{"emptied_into":3}}`

fn first_margin(entries: Str) -> List<Note> {
  recalled(json.decode<Margins>(`{"notes":[` + entries + "]}"), 1, lessons[0])
}

test "a damaged note is left out, and those beside it stay" {
  (whole, broken) = each(
    (sound, "null"),
    (`"tip":2,`, ""),
    (`"tip":2`, `"tip":"A"`),
    ("emptied_into", "burst"),
    ("null,null", "null"),
    ("null,null", "null,7"),
    ("[2,3,", "[2,2,"),
    (sound, `{"places":[2,null,null,null],"tip":2,"breath":1,"cause":"breathed_away"}`),
    // This arrangement works.
    ("null,null", "2,2"),
  )

  found = first_margin("[1,[{sound},{sound.replace(whole, broken)},{sound}]]")
  expect found.size == 2 and found == first_margin("[1,[{sound},{sound}]]")
}

test "a note whose try fails in another way is kept, and says what really happens" {
  (truth, untruth) = each(
    (`"tip":2`, `"tip":1`),
    (`"tip":2`, `"tip":99`),
    (`"breath":1`, `"breath":0`),
    (`"breath":1`, `"breath":2`),
    (`"breath":1`, `"breath":4`),
    (`into":3`, `into":2`),
    (`into":3`, `into":-1`),
    (`{"emptied_into":3}`, `"breathed_away"`),
    (`{"emptied_into":3}`, `"waterlogged"`),
    (sound, `{"places":[2,3,null,null],"tip":3,"breath":1,"cause":{"emptied_into":2}}`),
  )

  found = first_margin("[1,[{sound},{sound.replace(truth, untruth)}]]")
  expect found.size == 2 and found == first_margin("[1,[{sound},{sound}]]")
}

test "a note goes by its own arrangement" {
  expect first_margin("[1,[{sound.replace("null,null", "2,null")}]]")
    is [Note { tip: 2, breath: 2, cause: :emptied_into(3), steps: 489, .. }]
  expect first_margin("[1,[{sound.replace("[2,3,", "[3,2,")}]]")
    is [Note { tip: 3, breath: 1, cause: :emptied_into(2), .. }]
}

test "a damaged margin costs no other tray its own" {
  expect first_margin("[1,7],[2,[{sound}]]").is_empty()
  expect first_margin("[2,7],[1,[{sound}]]").size == 1
}

test "a note that blames the wrong sac, or names the wrong one, is put right" {
  note = `{"places":[4,5,7,8,11,12,13,4,5,5,7,null,null,null,9],"tip":4,"breath":2,`
    + `"cause":{"emptied_into":5}}`
  wrong = each(note.replace(`into":5`, `into":7`), note.replace(`"tip":4`, `"tip":11`))
  saved = json.decode<Margins>(`{"notes":[` + "[9,[{wrong},{note}]]]\}")
  expect recalled(saved, 9, lessons[8]).map(it => (it.tip, it.cause, it.steps))
    == List.filled(2, (4, Cause.emptied_into(5), 490))
}
