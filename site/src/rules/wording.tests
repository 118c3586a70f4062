import ../draw/handwriting { can_write }
import ./arrangement { arrange }
import ./helpers { jumble }
import ./blame { Cause }
import ./plan { Plan, planned }

fn notes_on(cause: Cause) -> List<Text> {
  note = Note { arrangement: planned(:three, Plan {}), tip: 4, breath: 3, cause, steps: 700 }
  [1, 2, 3, 4].map(attempt => margin_note(note, attempt))
}

expect notes_on(:waterlogged) == [
  "1. Too little air got through to B, and its fluid never drained.",
  "2. B got too little air to drain.",
  "3. B never drained.",
  "4. B wet.",
]

expect notes_on(:emptied_into(5)) == [
  "1. On breath 3, B squeezed harder than C, and emptied itself into it.",
  "2. B emptied into C on breath 3.",
  "3. B into C, breath 3.",
  "4. B into C.",
]

expect notes_on(:breathed_away) == [
  "1. On breath 3, B blew its air up the windpipe, and closed.",
  "2. B blew itself out on breath 3.",
  "3. B out, breath 3.",
  "4. B out.",
]

test "each note is terser than the last, and can be handwritten" {
  written = notes_on(each<Cause>(:waterlogged, :emptied_into(5), :breathed_away))
  expect written.all(note => can_write(note))
  for i in 1..written.size { expect written[i].size < written[i - 1].size }
}

test "every remark on a breath can be handwritten" (phase: Phase, is_key_held: Bool) {
  expect can_write(while_breathing(each(1..=3), phase, is_key_held))
}

test "a nudge's report names the part and the place" {
  before = planned(:three, Plan { big: "A", pegs: "A" })
  expect nudge_report(before, Move { piece: 0, to: 5 }) == "Moved a big sac to C."
  expect nudge_report(before, Move { piece: 1, to: 3 }) == "Moved a peg to the tube for B and C."
  expect nudge_report(before, Move { piece: 1, to: none }) == "Moved a peg back to the tray."
}

test "a nudge's report accounts for every part that moves, but for drops that go with a sac" (
  tree: Tree,
  seed: Int,
  choice: u8,
) {
  var before = jumble(tree, seed)
  before.move(0, none)
  for piece, chosen in before.pieces {
    places = before.places_for(piece)
    to = places.get(Int(choice) % (places.size + 1))
    if to == chosen.at { continue }
    after = before.moved(piece, to).pieces
    var clauses: List<Text> = [due_clause(after[piece], tree)]
    for i, other in after {
      if i != piece and other.part != :drop and other != before.pieces[i] {
        clauses.push(due_clause(other, tree))
      }
    }

    report = nudge_report(before, Move { piece, to })
    expect report == "Moved {clauses.join(", and ")}." and can_write(report)
  }
}

fn due_clause(piece: Piece, tree: Tree) -> Text {
  (name, way) = match piece.part {
    :sac(size) => ("a {size.name} sac", "to")
    :drop => ("soap", "to")
    :peg => ("a peg", "to the tube for")
    :straw => ("a straw", "to the tube for")
  }

  "{name} {way} {tree.letters(piece.at else return "{name} back to the tray")}"
}

test "a sac is named by its own tip's letter, though an earlier tip is bare" {
  lungs = Lungs(arrange(:three, [(:sac(:big), 5), (:sac(:small), 4)]))
  expect nearness(:three, lungs) == ["B wet", "C wet"]
}

// A small sac is full at 90,000.
expect reading(Sac { tip: 2, size: :small, drops: 0, fluid: 0 }, 14_999) == :closed
expect reading(Sac { tip: 2, size: :small, drops: 0, fluid: 0 }, 15_000) == :percent(16)

test "the ledger balances in spite of rounding, but wouldn't if air went missing" {
  expect rounded(100_000, 50_000, 50_000) == Sums { taken: 5, held: 2, out: 3 }
  expect rounded(100_000, 30_000, 50_000) == Sums { taken: 5, held: 1, out: 3 }
}

test "the ledger and the trace follow the rise and fall of the sacs" (tree: Tree, seed: Int) {
  var trial = Trial(jumble(tree, seed))
  var levels = List<Int>(), risen = 0
  while trial.verdict == :undecided {
    trial.take_step()
    level = trial.lungs.air[..tree.tips().size].sum()
    risen += max(level - (levels.last() else 0), 0)
    levels.push(level)
    (taken, held) = (risen / 20_000, level / 20_000)
    expect ledger(trial) == "{taken} ml in = {held} in the sacs + {taken - held} breathed out"
  }

  expect trial.trace == levels
}
