// The air in the tubes.
import ../rules/tree { Tree }
import ../rules/trial { Trial }
import ./anatomy { Tube }

// Less than this in a step isn't worth an arrow.
pub const faintest_flow = 40

pub view Currents(tree: Tree, trial: Trial) {
  live tubes = anatomy.tubes(tree)

  for tube in @tubes { <Current tree={tree} tube={tube} trial={trial}/> }
}

// A bead's place along its tube is set by the air beyond, so the beads move just as the air does.
view Current(tree: Tree, tube: Tube, trial: Trial) {
  live tips = tree.tips_beyond(tube.id)
  live flow = trial.lungs.gain_at(@tips)

  if @flow.abs() < faintest_flow { return }
  <g
    class="current"
    class.inward={@flow > 0}
    class.stolen={@flow > 0 and trial.is_going_out()}
    data-tube={tree.letters(tube.id)}
  >
    <path
      class="beads"
      d={tube.middle_line()}
      stroke-dashoffset={-trial.lungs.air_at(@tips) / (500 + 700 * @tips.size)}
    />
    <path
      class="arrow"
      d={if @flow > 0 { "M-11-7L11 0-11 7-7 0Z" } else { "M11-7L-11 0 11 7 7 0Z" }}
      transform={tube.placement(0.77)}
    />
  </g>
}
