fn without(take answer: Arrangement, parts: [Part]) -> Arrangement {
  for index, part in answer.parts() {
    if parts.has(part) { answer.move(index, none) }
  }

  answer
}

expect Tray.of("", "", arrange(:pair, [(:sac(:small), 2), (:sac(:big), 3)])) is none

test "a lesson begins with every part in the tray, and sacs alone aren't its answer" {
  tray = each(lessons)
  expect tray.unpacked().pieces.all(piece => piece.at is none)
  expect works(tray.answer)
  expect not works(without(tray.answer, [:drop, :peg, :straw]))
}

test "the lessons about the peg and the straw need them" {
  expect not works(without(lessons[2].answer, [:peg]))
  expect not works(without(lessons[3].answer, [:straw]))
}
