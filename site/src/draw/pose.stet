// Where a sac and its drops are at one moment of a try. The drawing and the buttons that lie over
// it both go by this.
import ../rules/tree { Tree }
import ../rules/trial { Trial }
import ./anatomy
import ./point { Point, heading }

// `soap_side` is a direction, and `drops` are measured from the center.
pub data Pose { center: Point, radius: F64, soap_side: Point, drops: List<Point> }

pub fn pose_of(tree: Tree, trial: Trial, i: Int) -> Pose {
  sac = trial.lungs.sacs[i]
  twig = anatomy.tube(tree, sac.tip)
  radius = anatomy.sac_radius(tree, trial.lungs.air[i] + sac.fluid)

  // Drops sit on the side of their sac that faces up, and lean away from its tube. A sac that gave
  // way has its number written ahead of it, so its drops stand back.
  (ahead, lean) = (twig.direction(1.0), if trial.verdict == :lost(i) { 0.0 } else { 0.6 })
  side = ahead.across()
  soap_side = (side * (if side.y > 0.0 { -1.0 } else { 1.0 }) + ahead * lean).unit()
  drops = List.filled_by(sac.drops, drop => {
    turn = (F64(drop) - F64(sac.drops - 1) / 2.0) * 17.0 / (radius + 9.0)
    heading(soap_side.angle() + turn) * (radius + 9.0)
  })

  Pose { center: twig.sac_center(radius), radius, soap_side, drops }
}
