// The words that get written on the page. The longer things go on, the fewer words it takes.
import ./arrangement { Arrangement, Part, Piece }
import ./leaf { Leaf, Look }
import ./lungs { Lungs }
import ./names { part_name }
import ./notes { Note }
import ./nudge { Move }
import ./sac { Sac, capacity }
import ./tree { Tree }
import ./trial { Phase, Trial }

const air_per_ml = 20_000

// The line under the drawing, which says what to do next.
pub fn remark(leaf: Leaf, held: Piece?, is_key_held: Bool) -> Str {
  trial = leaf.trial else return while_arranging(leaf, held)
  match trial.verdict {
    :undecided => while_breathing(trial.breath_due(), trial.phase(), is_key_held)
    :lost(_) => "No harm done. It's only pencil."
    :held => "Three breaths, and every sac open. Listen to that!"
  }
}

fn while_arranging(leaf: Leaf, held: Piece?) -> Str {
  match held?.part {
    some(:sac(_)) => "Now pick a tip for it."
    some(:drop) => "Now pick a sac on the tree. Three drops each, at most."
    some(:peg) => "Now pick a tube to pinch."
    some(:straw) => "Now pick a tube to widen."
    none if leaf.arrangement.sacs_in_tray() > 0 => "Drag each sac from the tray to a tip."
    none => "Move anything you like. Then hold the key to breathe in."
  }
}

table while_breathing(breath: Int, phase: Phase, is_key_held: Bool) -> Str {
  1 | :breathing_in  | false => "Not full yet. Keep the key held down."
  1 | :breathing_in  | true  => "In it comes, and the fluid drains. Keep holding."
  1 | :full          | _     => "Full. Now let go, and watch the small ones."
  1 | :breathing_out | _     => "Out it goes. This is where the trouble starts."
  2 | :breathing_in  | false => "That's one. Hold again."
  2 | :breathing_in  | true  => "In again."
  2 | :breathing_out | _     => "Out, harder."
  _ | :breathing_in  | false => "Two. Hold."
  _ | :breathing_in  | true  => "In."
  _ | :full          | _     => "Let go."
  _ | :breathing_out | _     => "Please."
}

// `attempt` counts this tray's failed tries, from 1.
pub fn margin_note(note: Note, attempt: Int) -> Text {
  tree = note.arrangement.tree
  (sac, breath) = (tree.letters(note.tip), note.breath)
  wordings = match note.cause {
    :waterlogged => [
      "Too little air got through to {sac}, and its fluid never drained.",
      "{sac} got too little air to drain.",
      "{sac} never drained.",
      "{sac} wet.",
    ]
    :emptied_into(tip) => [
      "On breath {breath}, {sac} squeezed harder than {tree.letters(tip)}, and emptied itself into it.",
      "{sac} emptied into {tree.letters(tip)} on breath {breath}.",
      "{sac} into {tree.letters(tip)}, breath {breath}.",
      "{sac} into {tree.letters(tip)}.",
    ]
    :breathed_away => [
      "On breath {breath}, {sac} blew its air up the windpipe, and closed.",
      "{sac} blew itself out on breath {breath}.",
      "{sac} out, breath {breath}.",
      "{sac} out.",
    ]
  }

  "{attempt}. {wordings[min(attempt, wordings.size) - 1]}"
}

// Where a look back has got to. `trial` is its try at that step.
pub fn caption(leaf: Leaf, look: Look, trial: Trial) -> Text {
  way = if trial.is_going_out() { "out" } else { "in" }
  last = leaf.margin.at(look.note).steps
  "Try {look.note + 1}, breath {trial.breath()} {way}, step {trial.step} of {last}"
}

// How near each sac is to closing, in letter order, such as "A closed" and "B 113%".
pub fn nearness(tree: Tree, lungs: Lungs) -> List<Text> {
  List.filled_by(lungs.sacs.size, i => {
    state = match reading(lungs.sacs[i], lungs.air[i]) {
      :wet => "wet"
      :closed => "closed"
      :percent(share) => "{share}%"
    }

    "{tree.letters(lungs.sacs[i].tip)} {state}"
  })
}

type Reading = wet | closed | percent(Int)

fn reading(sac: Sac, air: Int) -> Reading {
  spec full = sac.size.radius * sac.size.radius
  claim (result == :wet) == (sac.fluid != 0)
  claim (result == :closed) == (sac.fluid == 0 and air * 6 < full)
  claim if result is :percent(share) { share * full <= air * 100 < (share + 1) * full }

  if sac.fluid != 0 { return :wet }
  if sac.is_open(air) { :percent(air * 100 / capacity(sac.size)) } else { :closed }
}

// Where the air has got to.
pub fn ledger(trial: read Trial?) -> Text {
  begun = trial else return "not a peep yet"
  Sums { taken, held, out } = sums(begun.lungs)
  "{taken} ml in = {held} in the sacs + {out} breathed out"
}

// These are in whole ml.
data Sums { taken: Int, held: Int, out: Int }

fn sums(lungs: Lungs) -> Sums {
  claim result.taken == result.held + result.out
  claim is_within_a_ml(result.taken, lungs.breathed_in)
  claim is_within_a_ml(result.held, lungs.air[..lungs.sacs.size].sum())
  claim is_within_a_ml(result.out, lungs.breathed_out)

  rounded(lungs.breathed_in, lungs.held(), lungs.breathed_out)
}

spec fn is_within_a_ml(ml: Int, air: Int) -> Bool {
  -air_per_ml < ml * air_per_ml - air < air_per_ml
}

// What's rounded off the sacs' figure is carried to the last one. So rounding never unbalances the
// sum, and missing air would.
fn rounded(taken: Int, held: Int, out: Int) -> Sums {
  Sums {
    taken: taken / air_per_ml,
    held: held / air_per_ml,
    out: (out + held % air_per_ml) / air_per_ml,
  }
}

// It names the part that was moved, and then any that had to make way for it.
pub fn nudge_report(before: Arrangement, move: Move?) -> Text {
  Move { piece, to } = move else return "Nothing to move. Breathe!"
  var report = "Moved {journey(before.pieces[piece].part, to, before.tree)}"
  for i, other in before.moved(piece, to).pieces {
    is_displaced = i != piece and other.part != :drop and other.at != before.pieces[i].at
    if is_displaced {
      report.add(", and {journey(other.part, other.at, before.tree)}")
    }
  }

  report + "."
}

fn journey(part: Part, to: Int?, tree: Tree) -> Text {
  place = match to {
    none => "back to the tray"
    some(tube) if part.is_for_tube() => "to the tube for {tree.letters(tube)}"
    some(tip) => "to {tree.letters(tip)}"
  }

  "{if part == :drop { "" } else { "a " }}{part_name(part)} {place}"
}
