import ./dealer { tray }
import ./helpers { placed }
import ./plan { Plan }

test "a nudge finishes the player's own idea, though the answer is its mirror image" {
  now = placed(1, Plan { small: "B", big: "A", drops: "B A" })
  expect nudge(now, tray(1).answer) == Move { piece: 3, to: 3 }
}

test "nudges lead from any muddle to an arrangement that works" (
  number: u8,
  moves: List<(u8, u8)>,
) {
  answer = tray(Int(number) % 12 + 1).answer
  var now = answer.cleared()
  for (piece, to) in moves {
    now.move(Int(piece) % now.pieces.size, Int(to) % now.tree.joints().size)
  }

  for _ in 0..now.pieces.size {
    move = nudge(now, answer) else break
    now.move(move.piece, move.to)
  }

  expect works(now)
}
