// Searches for an answer that needs one drop fewer. Whatever it finds, the tray checks for itself.
import ./arrangement { Arrangement, Part, Piece }
import ./names { part_name }
import ./nudge { possible_moves }
import ./plan { Plan, planned }
import ./trays { Tray }
import ./trial { play_out, works }

// A large tray has millions of arrangements, and each takes some milliseconds to play.
const max_tries = 3000

// The last three lessons can be won with less soap, but some of the ways are too rare for a search
// to be sure of. So here's an answer for each number of drops that they can be left with.
const known_answers: List<Arrangement> = [
  planned(:five, Plan { small: "D", middling: "E", big: "A B", pegs: "D", straws: "ABC" }),
  planned(:six, Plan {
    small: "D E",
    middling: "C F",
    big: "A B",
    drops: "D E E F",
    pegs: "C D",
    straws: "BC",
  }),
  planned(:six, Plan {
    small: "D E",
    middling: "A B",
    big: "C F",
    drops: "A D D",
    pegs: "DE E",
    straws: "F",
  }),
  planned(:six, Plan {
    small: "B F",
    middling: "C E",
    big: "A D",
    drops: "B F",
    pegs: "BC F",
    straws: "A",
  }),
  planned(:six, Plan {
    small: "B C",
    middling: "D F",
    big: "A E",
    drops: "C",
    pegs: "BC B",
    straws: "DE",
  }),
  planned(:six, Plan { small: "B C", middling: "A D", big: "E F", pegs: "BC tray", straws: "DEF" }),
  planned(:seven, Plan {
    small: "B E",
    middling: "C D G",
    big: "A F",
    drops: "B B E G",
    pegs: "C E",
    straws: "EFG",
  }),
  planned(:seven, Plan {
    small: "A E",
    middling: "B C F",
    big: "D G",
    drops: "A E E",
    pegs: "A D",
    straws: "CD",
  }),
  planned(:seven, Plan {
    small: "D F",
    middling: "B C E",
    big: "A G",
    drops: "D F",
    pegs: "B F",
    straws: "C",
  }),
  planned(:seven, Plan {
    small: "C D",
    middling: "A B F",
    big: "E G",
    drops: "C",
    pegs: "CD D",
    straws: "E",
  }),
  planned(:seven, Plan {
    small: "E F",
    middling: "A D G",
    big: "B C",
    pegs: "A EF",
    straws: "ABCD",
  }),
]

// An arrangement that failed, and how many steps it lasted.
data Miss { arrangement: Arrangement, steps: Int }

// `played` is the player's try. It's none if that fails, since no cry will come to offer anything.
pub fn leaner_answer(tray: Tray, played: Arrangement) -> Arrangement? {
  if not works(played) { return none }
  search(first_guesses(tray, played))
}

// This plays so few arrangements that it needs no worker. It finds an answer whenever a win left a
// drop in the tray, and on any lesson that has one.
pub fn answer_at_hand(tray: Tray, won: Arrangement) -> Arrangement? {
  first_guesses(tray, won).first_where(works)
}

fn first_guesses(tray: Tray, won: Arrangement) -> List<Arrangement> {
  known_ones = known_answers.filter(answer => answer.is_one_drop_short_of(tray.answer))
  each_drop_gone(won) + each_drop_gone(tray.answer) + known_ones
}

fn each_drop_gone(arrangement: Arrangement) -> List<Arrangement> {
  var fewer = List<Arrangement>()
  for index, piece in arrangement.pieces {
    if piece.part == :drop { fewer.push(arrangement.without_drop(index)) }
  }

  fewer
}

// Plays these, and then whatever is one move from the miss that lasted longest, and so on. On a
// small tray, that comes to every arrangement there is.
fn search(take candidates: List<Arrangement>) -> Arrangement? {
  var tried = Set<List<Piece>>(), misses = Heap<Miss>()
  loop {
    for arrangement in candidates {
      pieces = sorted_pieces(arrangement)
      if arrangement.sacs_in_tray() > 0 or tried.has(pieces) { continue }
      if tried.size == max_tries { return none }
      tried.add(pieces)
      ended = play_out(arrangement)
      if ended.verdict == :held { return arrangement }
      misses.push(Miss { arrangement, steps: ended.step }, lasted_longer)
    }

    best = (try misses.pop(lasted_longer)).arrangement
    candidates = possible_moves(best).map(move => best.moved(move.piece, move.to))
  }
}

fn lasted_longer(a: Miss, b: Miss) -> Bool { a.steps > b.steps }

// They're the same if two parts of one kind change places.
fn sorted_pieces(arrangement: Arrangement) -> List<Piece> {
  arrangement.pieces.sorted_by(piece => (part_name(piece.part), piece.at else -1))
}
