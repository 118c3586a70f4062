import ./arrangement { Part }
import ./helpers { jumble }
import ./trial { play_out }

fn without(take answer: Arrangement, parts: [Part]) -> Arrangement {
  for index, part in answer.parts() {
    if parts.has(part) { answer.move(index, none) }
  }

  answer
}

expect Tray.of("", "", planned(:pair, Plan { small: "A", big: "B" })) is none

test "a lesson begins with every part in the tray, and sacs alone aren't its answer" {
  tray = each(lessons)
  expect tray.unpacked().pieces.all(piece => piece.at is none)
  expect works(tray.answer)
  expect not works(without(tray.answer, [:drop, :peg, :straw]))
}

test "the lessons about the peg and the straw need them" {
  expect not works(without(lessons[2].answer, [:peg]))
  expect not works(without(lessons[3].answer, [:straw]))
}

// The second lesson's sacs, with these drops.
fn crowd(drops: Str, tree: Tree = :three) -> Arrangement {
  planned(tree, Plan { small: "C", middling: "B", big: "A", drops })
}

test "a short tray has the same advice, and says how many drops have gone" {
  short = lessons[1].one_drop_short(crowd("C C")) else panic("two drops on C work")
  expect lessons[1].heading() == "Three's a crowd" and not lessons[1].is_short()
  expect short.heading() == "Three's a crowd, 1 drop short" and short.advice == lessons[1].advice
  expect short.unpacked() == crowd("C C").cleared()
  expect Tray { ..short, drops_short: 2 }.heading() == "Three's a crowd, 2 drops short"
}

test "a short tray needs an answer that works, with the same parts and just one drop fewer" {
  expect lessons[1].one_drop_short(crowd("B C")) is none
  expect lessons[1].one_drop_short(crowd("B C C")) is none
  expect lessons[1].one_drop_short(lessons[0].answer) is none
  expect not crowd("C").is_one_drop_short_of(lessons[1].answer)
  expect not crowd("C C", tree: :lopsided).is_one_drop_short_of(lessons[1].answer)
  expect not crowd("").is_one_drop_short_of(lessons[2].answer)
}

test "a try is the same whether a drop is left in the tray, or was never there" (
  tree: Tree,
  seed: Int,
) {
  drop = tree.tips().size + seed.floor_mod(5)
  full = jumble(tree, seed).moved(drop, none)
  expect full.without_drop(drop).is_one_drop_short_of(full)
  expect play_out(full.without_drop(drop)) == play_out(full)
}
