// One page of the notebook.
import ../desk
import ../fingers
import ../rules/notes
import ./breath_key { BreathKey }
import ../draw/anatomy
import ../draw/branches { Branches }
import ../draw/chest { Chest }
import ../draw/handwriting { Hand }
import ../draw/sacs { Sacs }
import ../rules/leaf { Leaf }
import ../rules/lungs { Lungs }
import ./handles { Handles }
import ./tray { Tray }

pub view Sheet(leaf: Leaf) {
  live arrangement = leaf.arrangement
  live lungs = leaf.trial?.lungs else Lungs(@arrangement)
  live remark: Text = notes.remark(leaf, fingers.held_piece, desk.is_key_held)

  <div class="sheet">
    <header>
      <h1><Hand text="The First Breath"/></h1>
      <p class="aim"><Hand text="Keep every sac open for three breaths."/></p>
      <h2><Hand text={leaf.tray.title}/></h2>
      <p class="advice"><Hand text={leaf.tray.advice}/></p>
    </header>
    <div class="drawing">
      <svg viewBox="0 0 {anatomy.width} {anatomy.height}" role="img" aria-label="The lungs">
        <Chest/>
        <Branches arrangement={@arrangement}/>
        <Sacs tree={@arrangement.tree} lungs={@lungs}/>
      </svg>
      <Handles arrangement={@arrangement}/>
    </div>
    <aside><Tray arrangement={@arrangement}/></aside>
    <p class="remark" role="status"><Hand text={@remark}/></p>
    <BreathKey is_ready={@arrangement.sacs_in_tray() == 0 and not leaf.is_decided()}/>
  </div>
}
