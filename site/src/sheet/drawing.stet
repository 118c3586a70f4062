// The picture in the middle of the page, from the back to the front.
import ../draw/anatomy
import ../draw/branches { Branches }
import ../draw/chest { Chest }
import ../draw/crossing { Crossing }
import ../draw/currents { Currents }
import ../draw/sacs { Sacs }
import ../draw/wash { Wash }
import ../rules/leaf { Leaf }
import ../rules/trial { Trial }
import ./handles { Handles }

pub view Drawing(leaf: Leaf) {
  live arrangement = leaf.arrangement
  live tree = @arrangement.tree
  live trial = leaf.trial else Trial(@arrangement)

  <div class="drawing">
    <svg viewBox="0 0 {anatomy.width} {anatomy.height}" role="img" aria-label="The lungs">
      <Wash tree={@tree} trial={@trial}/>
      <Chest/>
      <Branches arrangement={@arrangement}/>
      <Crossing tree={@tree} trial={@trial}/>
      if @trial.verdict != :held { <Currents tree={@tree} trial={@trial}/> }
      <Sacs tree={@tree} trial={@trial}/>
    </svg>
    <Handles arrangement={@arrangement}/>
  </div>
}
