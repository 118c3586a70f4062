import random
import ./helpers { bare_pair, coated_pair, finish, leaf_of, placed }
import ./notes { Unchecked }
import ./plan { Plan }
import ./trays { lessons }

test "a try can't begin with a sac still in the tray" {
  var leaf = leaf_of(1, placed(1, Plan { small: "A" }))
  leaf.begin()
  expect leaf.stage() == :arranging
}

test "a failed try names the sac and the thief, and is noted once" {
  var leaf = leaf_of(1, bare_pair)
  finish(edit leaf)
  expect leaf.stage() == :crossed_out
  leaf.move(0, none)
  leaf.start_over()
  leaf.start_over()
  expect leaf.arrangement == bare_pair
  expect leaf.margin.size() == 1
    and leaf.margin.checked
      == [Note { arrangement: bare_pair, tip: 2, breath: 1, cause: :emptied_into(3), steps: 232 }]
}

test "a move rubs out a try without counting it" {
  var leaf = leaf_of(1, bare_pair)
  leaf.begin()
  leaf.advance(true)
  expect leaf.stage() == :breathing
  leaf.move(2, 2)
  expect leaf.stage() == :arranging and leaf.margin.size() == 0
}

test "two drops on the small sac end in a cry" {
  var leaf = leaf_of(1, coated_pair)
  finish(edit leaf)
  expect leaf.stage() == :crying and leaf.new_note() is none
}

test "a sac that's starved by two pegs is waterlogged" {
  var leaf = leaf_of(8, placed(8, Plan { small: "A B", middling: "C F", big: "D E", pegs: "DE D" }))
  finish(edit leaf)
  expect leaf.new_note() is some(Note { tip: 9, breath: 1, cause: :waterlogged, .. })
}

// A sends 59% of what it loses up the windpipe, and 34% to C.
test "a sac that takes a tenth is blamed, though more goes up the windpipe" {
  var leaf = leaf_of(3, placed(3, Plan { small: "A", big: "B C", drops: "B", pegs: "BC" }))
  finish(edit leaf)
  expect leaf.new_note() is some(Note { tip: 2, breath: 1, cause: :emptied_into(5), .. })
}

// On the last step A loses 3323. The room gains 2666 and B gains 817, while C loses 160.
test "a sac that only ever shrank on the way out isn't blamed" {
  var leaf = leaf_of(6, placed(6, Plan { small: "A", middling: "C", big: "B", drops: "A" }))
  finish(edit leaf)
  expect leaf.new_note() is some(Note { tip: 2, breath: 3, cause: :emptied_into(4), .. })
}

test "a sac that closes on the very last step is still a failure, on the third breath" {
  var leaf = leaf_of(2, placed(2, Plan { small: "B", middling: "C", big: "A", drops: "B B B" }))
  finish(edit leaf)
  expect leaf.trial?.step == 750 and leaf.trial?.breaths_held() == 2
  expect leaf.new_note() is some(Note { tip: 5, breath: 3, .. })
}

test "each step of a look back is just what the try showed, in any order" (lesson: u8, seed: Int) {
  var rng = random.new(seed), leaf = Leaf(lessons[Int(lesson) % 9]), seen = List<Trial?>()
  while leaf.arrangement.sacs_in_tray() > 0 or works(leaf.arrangement) {
    for index in 0..leaf.arrangement.pieces.size {
      leaf.move(index, rng.choice(leaf.arrangement.places_for(index)))
    }
  }

  tried = copy leaf.arrangement
  leaf.begin()
  while leaf.stage() == :breathing {
    leaf.advance(rng.chance(0.5))
    if (leaf.trial?.step else 0) > seen.size { seen.push(leaf.trial) }
  }

  leaf.start_over()
  leaf.move(0, none)
  leaf.look_back(0)
  expect leaf.shown_arrangement() == tried and leaf.shown_trial() == seen[seen.size - 1]
  for _ in 0..5 {
    step = rng.between(-20, seen.size + 20)
    leaf.look_at_step(step)
    expect leaf.shown_trial() == seen[min(max(step, 1), seen.size) - 1]
  }
}

test "while a look back is open nothing moves or begins, and only starting from it moves a part" {
  var leaf = leaf_of(1, bare_pair)
  finish(edit leaf)
  leaf.start_over()
  leaf.move(2, 3)
  before = copy leaf
  leaf.look_back(0)
  leaf.move(3, 2)
  leaf.begin()
  expect leaf.stage() == :looking_back
  leaf.start_over()
  expect leaf == before
  leaf.look_back(0)
  leaf.start_from_look()
  expect leaf.arrangement == bare_pair and leaf.margin == before.margin
  expect leaf.stage() == :arranging
}

test "a look back stays on its try when an older note turns out to be damaged" {
  var leaf = leaf_of(1, bare_pair)
  finish(edit leaf)
  leaf.start_over()
  sound = Unchecked { arrangement: bare_pair, saved: leaf.margin.at(0).saved() }
  damaged = Unchecked { ..sound, arrangement: lessons[0].answer }
  leaf.recall(Margin([sound, damaged, sound, sound]))
  leaf.check_notes(2)
  leaf.look_back(2)
  expect leaf.margin.get(3) is not none and leaf.margin.get(1) is none
  leaf.check_notes(2)
  expect leaf.margin.size() == 3 and leaf.look == Look { note: 1, step: 232 }
}
