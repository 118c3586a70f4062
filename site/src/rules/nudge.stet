// Help for someone who's stuck, one move at a time.
import ./arrangement { Arrangement, Piece }
import ./trial { works }

pub data Move { piece: Int, to: Int? }

// It's none if the arrangement already works. The player's own idea is finished if one move will do
// that, and otherwise it's brought a move nearer to the answer.
pub fn nudge(now: Arrangement, answer: Arrangement) -> Move? {
  if works(now) { return none }
  finishing_move(now) else move_toward(now, answer)
}

fn finishing_move(now: Arrangement) -> Move? {
  possible_moves(now).first_where(move => works((copy now).moved(move.piece, move.to)))
}

// Of parts that are alike and in one place, only the first is moved.
pub fn possible_moves(now: Arrangement) -> List<Move> {
  var moves = List<Move>()
  for index, piece in now.pieces {
    is_repeat = now.pieces.find(piece) != index
    if is_repeat { continue }
    for to in now.places_for(index).map(place => some(place)) + [none] {
      moves.push(Move { piece: index, to })
    }
  }

  moves
}

// The sacs go first, since drops need a sac, and travel with it.
fn move_toward(now: Arrangement, answer: Arrangement) -> Move? {
  missing = answer.pieces.filter(piece => surplus(now, answer, piece) < 0)
  wanted = try missing.min_by(piece => not piece.part.is_sac())
  spare =
    now.pieces.find_where(piece => piece.part == wanted.part and surplus(now, answer, piece) > 0)
  Move { piece: try spare, to: wanted.at }
}

// How many more such parts are in that place than the answer has there.
fn surplus(now: Arrangement, answer: Arrangement, piece: Piece) -> Int {
  now.count(piece.part, piece.at) - answer.count(piece.part, piece.at)
}
