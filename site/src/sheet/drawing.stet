// The picture in the middle of the page, from the back to the front.
import ../draw/anatomy
import ../draw/branches { Branches }
import ../draw/chest { Chest }
import ../draw/crossing { Crossing }
import ../draw/currents { Currents }
import ../draw/sacs { Sacs }
import ../draw/spots { spots }
import ../draw/wash { Wash }
import ../rules/arrangement { Arrangement }
import ../rules/trial { Trial }
import ./handles { Handles }

pub view Drawing(arrangement: Arrangement, begun: Trial?, can_move: Bool) {
  live tree = arrangement.tree
  live trial = begun else Trial(arrangement)

  // With no handles to name the parts, the picture does.
  live parts = if can_move {
    none
  } else {
    spots(arrangement, @trial)
      .filter(spot => spot.piece is not none)
      .map(spot => spot.name)
      .join(". ")
  }

  <div id="drawing" class="drawing">
    <svg
      viewBox="0 0 {anatomy.width} {anatomy.height}"
      role="img"
      aria-label="The lungs"
      aria-description={@parts}
    >
      <Wash tree={@tree} trial={@trial}/>
      <Chest/>
      <Branches arrangement={arrangement}/>
      <Crossing tree={@tree} trial={@trial}/>
      if @trial.verdict != :held { <Currents tree={@tree} trial={@trial}/> }
      <Sacs tree={@tree} trial={@trial}/>
    </svg>
    if can_move { <Handles arrangement={arrangement} trial={@trial}/> }
  </div>
}
