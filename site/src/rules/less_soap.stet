// Searches for an answer that needs one drop fewer. Whatever it finds, the tray checks for itself.
import ./arrangement { Arrangement, Part, Piece }
import ./names { part_name }
import ./nudge { possible_moves }
import ./trays { Tray, lessons }
import ./trial { play_out, works }

// A large tray has millions of arrangements, and each takes some milliseconds to play.
const max_tries = 3000

// The last three lessons can be won with less soap, but some of the ways are too rare for a search
// to be sure of. Each row has the places of a lesson's sacs, of the drops that are left, and of its
// pegs and straw.
const known_answers: List<Arrangement> = [
  known(7, [8, 9, 3, 5], [], [8, 2]),
  known(8, [9, 10, 6, 11, 3, 5], [9, 10, 10, 11], [6, 9, 4]),
  known(8, [9, 10, 3, 5, 6, 11], [3, 9, 9], [8, 10, 11]),
  known(8, [5, 11, 6, 10, 3, 9], [5, 11], [4, 11, 3]),
  known(8, [5, 6, 9, 11, 3, 10], [6], [4, 5, 8]),
  known(8, [5, 6, 3, 9, 10, 11], [], [4, none, 7]),
  known(9, [5, 11, 7, 8, 13, 4, 12], [5, 5, 11, 13], [7, 11, 9]),
  known(9, [4, 11, 5, 7, 12, 8, 13], [4, 11, 11], [4, 8, 6]),
  known(9, [8, 12, 5, 7, 11, 4, 13], [8, 12], [5, 12, 7]),
  known(9, [7, 8, 4, 5, 12, 11, 13], [7], [6, 8, 11]),
  known(9, [11, 12, 4, 8, 13, 5, 7], [], [4, 10, 2]),
]

fn known(lesson: Int, sacs: List<Int?>, drops: List<Int?>, fittings: List<Int?>) -> Arrangement {
  full = lessons[lesson - 1].answer
  parts = full.parts().filter(part => part.is_sac())
    + drops.map(_ => Part.drop)
    + full.parts().filter(part => part.is_for_tube())
  var answer = Arrangement(full.tree, parts)
  for index, place in sacs + drops + fittings { answer.move(index, place) }
  answer
}

// An arrangement that failed, and how many steps it lasted.
data Miss { arrangement: Arrangement, steps: Int }

// `played` is the player's try. It's none if that fails, since no cry will come to offer anything.
pub fn leaner_answer(tray: Tray, played: Arrangement) -> Arrangement? {
  if not works(played) { return none }
  search(first_guesses(tray, played))
}

// This plays so few arrangements that it needs no worker. It finds an answer whenever a win left a
// drop in the tray, and on any lesson that has one.
pub fn answer_at_hand(tray: Tray, won: Arrangement) -> Arrangement? {
  first_guesses(tray, won).first_where(works)
}

fn first_guesses(tray: Tray, won: Arrangement) -> List<Arrangement> {
  known_ones = known_answers.filter(answer => answer.is_one_drop_short_of(tray.answer))
  each_drop_gone(won) + each_drop_gone(tray.answer) + known_ones
}

fn each_drop_gone(arrangement: Arrangement) -> List<Arrangement> {
  var fewer = List<Arrangement>()
  for index, piece in arrangement.pieces {
    if piece.part == :drop { fewer.push(arrangement.without_drop(index)) }
  }

  fewer
}

// Plays these, and then whatever is one move from the miss that lasted longest, and so on. On a
// small tray, that comes to every arrangement there is.
fn search(take candidates: List<Arrangement>) -> Arrangement? {
  var tried = Set<List<Piece>>(), misses = Heap<Miss>()
  loop {
    for arrangement in candidates {
      pieces = sorted_pieces(arrangement)
      if arrangement.sacs_in_tray() > 0 or tried.has(pieces) { continue }
      if tried.size == max_tries { return none }
      tried.add(pieces)
      ended = play_out(arrangement)
      if ended.verdict == :held { return arrangement }
      misses.push(Miss { arrangement, steps: ended.step }, lasted_longer)
    }

    best = (try misses.pop(lasted_longer)).arrangement
    candidates = possible_moves(best).map(move => best.moved(move.piece, move.to))
  }
}

fn lasted_longer(a: Miss, b: Miss) -> Bool { a.steps > b.steps }

// They're the same if two parts of one kind change places.
fn sorted_pieces(arrangement: Arrangement) -> List<Piece> {
  arrangement.pieces.sorted_by(piece => (part_name(piece.part), piece.at else -1))
}
