// One page of the notebook.
import ../draw/anatomy
import ../draw/branches { Branches }
import ../draw/chest { Chest }
import ../draw/handwriting { Hand }
import ../draw/sacs { Sacs }
import ../rules/leaf { Leaf }
import ../rules/lungs { Lungs }
import ./handles { Handles }
import ./tray { Tray }

pub view Sheet(leaf: Leaf) {
  <div class="sheet">
    <header>
      <h1><Hand text="The First Breath"/></h1>
      <p class="aim"><Hand text="Keep every sac open for three breaths."/></p>
      <h2><Hand text={leaf.tray.title}/></h2>
      <p class="advice"><Hand text={leaf.tray.advice}/></p>
    </header>
    <div class="drawing">
      <svg viewBox="0 0 {anatomy.width} {anatomy.height}" role="img" aria-label="The lungs">
        <Chest/>
        <Branches arrangement={leaf.arrangement}/>
        <Sacs tree={leaf.arrangement.tree} lungs={Lungs(leaf.arrangement)}/>
      </svg>
      <Handles arrangement={leaf.arrangement}/>
    </div>
    <aside><Tray arrangement={leaf.arrangement}/></aside>
  </div>
}
