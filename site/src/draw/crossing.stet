// Two hard strokes over a failed try, and a ring round the sac that gave way.
import ../rules/tree { Tree }
import ../rules/trial { Trial }
import ./pencil
import ./pose { Pose, pose_of }

pub view Crossing(tree: Tree, trial: Trial) {
  :lost(i) = trial.verdict else return
  Pose { center, radius, .. } = pose_of(tree, trial, i)

  <g class="crossing">
    <path
      class="ring"
      pathLength="1"
      d={pencil.ring(radius + 42.0, trial.lungs.sacs[i].tip)}
      transform="translate({center.svg()})"
    />
    <path class="first" pathLength="1" d="M70 60Q400 215 660 510Q390 235 110 92Q400 250 630 505"/>
    <path class="second" pathLength="1" d="M648 50Q330 240 62 520Q320 275 628 84Q340 255 100 470"/>
  </g>
}
