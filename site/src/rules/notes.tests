import ./helpers { bare_pair, placed }
import ./plan { Plan }

// The first tray's failures, with A small and B big, by how many steps they last.
table drops_lasting(steps: Int) -> Str {
  227  => "B B"
  229  => "B"
  483  => "A B"
  489  => "A"
  else => ""
}

fn lasting(lengths: [Int]) -> Margin {
  checked = lengths.map(steps => {
    tried = placed(1, Plan { small: "A", big: "B", drops: drops_lasting(steps) })
    note_on(play_out(tried), tried) else panic("it works")
  })

  expect checked.map(note => note.steps) == lengths
  Margin { checked }
}

expect lasting([]).furthest() is none and lasting([232]).furthest() is none
expect lasting([229, 232]).furthest() == 1
expect lasting([229, 489, 232, 489]).furthest() == 1

expect lasting([]).shown().is_empty()
expect lasting([229, 489, 232]).shown() == [0, 1, 2]
expect lasting([229, 489, 232, 227, 483]).shown() == [1, 2, 3, 4]
expect lasting([229, 489, 232, 227, 483, 489]).shown() == [1, 3, 4, 5]

test "an unchecked note is counted and saved as it was found, but isn't read or compared" {
  saved = SavedNote { places: bare_pair.places(), tip: 99, breath: 3, cause: :waterlogged }
  var margin = Margin {
    ..lasting([489, 232]),
    unchecked: [Unchecked { arrangement: bare_pair, saved }],
  }

  expect margin.size() == 3 and margin.saved()[0] == saved
  expect margin.get(0) is none and margin.at(1).steps == 489 and margin.furthest() is none
  margin.check(1)
  expect margin == lasting([232, 489, 232]) and margin.furthest() == 1
}
