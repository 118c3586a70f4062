import ./dealer
import ./helpers { jumble, placed }
import ./nudge { nudge }
import ./tree { Tree }

fn shorter(tray: Tray) -> Tray? {
  answer = try leaner_answer(tray, tray.answer)
  tray.one_drop_short(answer) else panic("the tray refuses what was found")
}

// Unlike a full tray's answer, these may leave parts in the tray. The last has two spare drops.
const short_answers: List<Arrangement> = known_answers + [
  planned(:six, Plan {
    small: "B C",
    middling: "D F",
    big: "A E",
    drops: "tray C tray",
    pegs: "BC B",
    straws: "DE",
  }),
]

// A slow model, which puts each part from `index` on in every place in turn.
fn can_be_won(so_far: Arrangement, index: Int = 0) -> Bool {
  if index == so_far.pieces.size { return works(so_far) }
  part = so_far.pieces[index].part
  if not part.is_sac() and can_be_won(so_far, index: index + 1) { return true }

  // Parts of one kind go on in order, so that no arrangement is played twice.
  first = so_far.pieces.filter(piece => piece.part == part).filter_map(piece => piece.at).max()
  so_far.places_for(index).any(place => {
    moved = so_far.moved(index, place)
    is_free = moved.places()[..index] == so_far.places()[..index]
    is_free and place >= (first else 0) and can_be_won(moved, index: index + 1)
  })
}

test "a tray goes on getting shorter for just as long as some arrangement works" {
  set_time_limit(120s)
  var tray = dealer.tray(each(1, 2, 3, 4, 5, 6, 10, 11, 12, 13, 14, 17, 18, 20))
  while tray.answer.parts().find(:drop) is some(drop) {
    found = shorter(tray)
    expect (found is not none) == can_be_won(tray.unpacked().without_drop(drop))
    tray = found else return
  }

  expect shorter(tray) is none
}

test "the last three lessons can be played right down to no soap, with no need of a search" {
  var tray = dealer.tray(each(7, 8, 9))
  while tray.answer.parts().has(:drop) {
    expect known_answers.count(answer => tray.one_drop_short(answer) is not none) == 1
    tray = shorter(tray) else panic("no answer was found")
  }
}

test "nudges lead from any muddle on a short tray to an arrangement that works" (
  moves: List<(u8, u8)>,
  choice: u8,
) {
  set_time_limit(120s)
  answer = short_answers[Int(choice) % short_answers.size]
  var now = answer.cleared()
  for (piece, to) in moves {
    now.move(Int(piece) % now.pieces.size, Int(to) % now.tree.joints().size)
  }

  for _ in 0..now.pieces.size {
    move = nudge(now, answer) else break
    now.move(move.piece, move.to)
  }

  expect works(now)
}

// Both have seven tips, and far more arrangements than are played. Only the first can be shortened.
test "on a large tray the search finds a rare answer, and gives up if there's none" {
  set_time_limit(120s)
  expect shorter(dealer.tray(158)) is not none and shorter(dealer.tray(189)) is none
}

test "a win that leaves a drop in the tray is its own answer" {
  sacs = Plan { small: "C", middling: "B", big: "A" }
  won = placed(2, Plan { ..sacs, drops: "C tray C" })
  expect leaner_answer(dealer.tray(2), won) == planned(:three, Plan { ..sacs, drops: "C C" })
}

test "a lesson or short lesson that can lose a drop has an answer at hand, however it was won" {
  var tray = dealer.tray(each(1..=9))
  while shorter(tray) is some(next) {
    // With nothing on the tree, the player's arrangement is no help.
    answer = answer_at_hand(tray, tray.unpacked()) else panic("no answer is at hand")
    expect tray.one_drop_short(answer) is not none
    tray = next
  }
}

test "any win that leaves a drop in the tray has an answer at hand" (tree: Tree, seed: Int) {
  spare = tree.tips().size + seed.floor_mod(5)
  won = jumble(tree, seed).moved(spare, none)
  tray = Tray.of("", "", won) else return
  answer = answer_at_hand(tray, won) else panic("no answer is at hand")
  expect tray.one_drop_short(answer) is not none
}

test "nothing is searched for on behalf of a try that will fail" {
  failing = placed(2, Plan { small: "C", middling: "B", big: "A", drops: "B B C" })
  expect leaner_answer(dealer.tray(2), failing) is none
}
