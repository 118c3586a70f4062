// Looks for an answer that needs one drop fewer. Whatever it finds, the tray checks for itself.
import ./arrangement { Arrangement, Piece }
import ./names { part_name }
import ./nudge { possible_moves }
import ./trays { Tray }
import ./trial { play_out, works }

// A large tray has millions of arrangements, and each takes some milliseconds to play.
const max_tries = 3000

// An arrangement that failed, and how many ticks it lasted.
data Miss { arrangement: Arrangement, ticks: Int }

// `played` is the player's try. It's none if that fails, since no cry will come to offer anything.
pub fn leaner_answer(tray: Tray, played: Arrangement) -> Arrangement? {
  if not works(played) { return none }
  search(each_drop_gone(played) + each_drop_gone(tray.answer))
}

fn each_drop_gone(arrangement: Arrangement) -> List<Arrangement> {
  var fewer = List<Arrangement>()
  for index, piece in arrangement.pieces {
    if piece.part == :drop { fewer.push(arrangement.without_drop(index)) }
  }

  fewer
}

// Plays these, and then whatever is one move from the miss that lasted longest, and so on. On a
// small tray, that comes to every arrangement there is.
fn search(take candidates: List<Arrangement>) -> Arrangement? {
  var tried = Set<List<Piece>>(), misses = Heap<Miss>()
  loop {
    for arrangement in candidates {
      look = appearance(arrangement)
      if arrangement.sacs_in_tray() > 0 or tried.has(look) { continue }
      if tried.size == max_tries { return none }
      tried.add(look)
      ended = play_out(arrangement)
      if ended.verdict == :held { return arrangement }
      misses.push(Miss { arrangement, ticks: ended.tick }, lasted_longer)
    }

    best = (try misses.pop(lasted_longer)).arrangement
    candidates = possible_moves(best).map(move => best.moved(move.piece, move.to))
  }
}

fn lasted_longer(a: Miss, b: Miss) -> Bool { a.ticks > b.ticks }

// It's the same if two parts of one kind change places.
fn appearance(arrangement: Arrangement) -> List<Piece> {
  arrangement.pieces.sorted_by(piece => (part_name(piece.part), piece.at else -1))
}
