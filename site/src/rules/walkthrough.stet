// Solves any tray by just the calls that a player's hands make. The page never runs this. It's here
// to prove that a tray's answer can be reached, and ends in a cry.
import ./arrangement { drops_on, no_more_drops }
import ./leaf { Leaf, a_try_ends_as_it_plays_out }
import ./trays { Tray }
import ./trial { last_step }

// `fumbles` says whether the key is held at each of the first steps.
pub fn solve(tray: Tray, fumbles: [Bool]) -> Leaf {
  claim result.stage() == :crying

  var leaf = put_together(tray)
  leaf.begin()
  for is_key_held in fumbles {
    invariant leaf.arrangement == tray.answer and leaf.trial is not none

    leaf.advance(is_key_held)
  }

  // A try never waits both for the key to be held and for it to be let go, so a press gains a step.
  for presses in 0..last_step {
    invariant leaf.arrangement == tray.answer
    invariant leaf.trial is some(trial) and (leaf.is_decided() or trial.step >= presses)

    leaf.advance(true)
    leaf.advance(false)
  }

  proof a_try_ends_as_it_plays_out(leaf)
  leaf
}

// The sacs go first, since a drop needs one.
fn put_together(tray: Tray) -> Leaf {
  claim result.arrangement == tray.answer and result.stage() == :arranging

  wanted = tray.answer.pieces
  var leaf = Leaf(tray)
  for index, piece in wanted {
    invariant leaf.tray == tray
      and leaf.trial is none
      and leaf.shorter is none
      and leaf.arrangement.pieces.size == wanted.size
    invariant every i, now in leaf.arrangement.pieces {
      now.part == wanted[i].part
        and now.at == if i < index and now.part.is_sac() { wanted[i].at } else { none }
    }

    if piece.part.is_sac() { leaf.move(index, piece.at) }
  }

  for index, piece in wanted {
    invariant leaf.tray == tray
      and leaf.trial is none
      and leaf.shorter is none
      and leaf.arrangement.pieces.size == wanted.size
    invariant every i, now in leaf.arrangement.pieces {
      now.part == wanted[i].part
        and now.at == if i < index or now.part.is_sac() { wanted[i].at } else { none }
    }

    if piece.part.is_sac() { continue }

    // A sac has room for this drop, since it will still have no more than it has in the answer.
    proof if piece.at is some(tip) {
      no_more_drops(wanted, tip, leaf.arrangement.pieces.with_item_at(index, piece), tip)
    }

    prove leaf.arrangement.has_room_for(leaf.arrangement.pieces[index], piece.at)
    leaf.move(index, piece.at)
  }

  leaf
}
