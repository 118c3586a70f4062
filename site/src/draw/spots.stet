// The places in the drawing where a part can be picked up or put down.
import ../rules/arrangement { Arrangement, Part }
import ../rules/names
import ../rules/sac { Sac }
import ../rules/trial { Trial }
import ./anatomy
import ./point { Point }
import ./pose { Pose, pose_of }
import ../rules/tree { Tree }

pub const bare_tip_radius = 30.0

// How far outside a spot a part can be dropped, in the drawing's units.
const reach = 55.0

pub type Kind = tip | soap | tube

// Spots are roomy, and may overlap. A core is the middle of a sac, or one drop, and belongs to its
// own spot whatever others reach there. `at` is measured from the spot's center.
pub data Core { at: Point, radius: F64 }

pub data Spot {
  kind: Kind,
  place: Int,
  piece: Int?,
  name: Text,
  center: Point,
  radius: F64,
  cores: List<Core> = [],
}

pub fn Spot.is_for(self, part: Part) -> Bool { part.is_for_tube() == (@kind == :tube) }

// They're where the parts are drawn at this moment of the arrangement's try.
pub fn spots(arrangement: Arrangement, trial: Trial) -> List<Spot> {
  tips = arrangement.tree.tips().flat_map(tip => spots_at(arrangement, trial, tip))
  tips + arrangement.tree.branches().map(tube => tube_spot(arrangement, tube))
}

// The place that's meant when a piece is dropped at this point, even if it has no room. Picking
// it up has ended any try.
pub fn place_under(arrangement: Arrangement, piece: Int, point: Point) -> Int? {
  tree = arrangement.tree
  part = arrangement.pieces[piece].part
  suited = spots(arrangement, Trial(arrangement)).filter(spot => spot.is_for(part))
  nearest = try suited.min_by(spot => spot.distance_to(point, tree))
  if nearest.distance_to(point, tree) <= reach { nearest.place } else { none }
}

// A tube's spot is at its middle, but a part can be dropped anywhere along it.
fn Spot.distance_to(self, point: Point, tree: Tree) -> F64 {
  nearest = if @kind == :tube { anatomy.tube(tree, @place).nearest_to(point) } else { @center }
  (point - nearest).length() - @radius
}

fn spots_at(arrangement: Arrangement, trial: Trial, tip: Int) -> List<Spot> {
  i = trial.lungs.sacs.find_where(sac => sac.tip == tip) else return [bare_spot(arrangement, tip)]
  pose = pose_of(arrangement.tree, trial, i)
  spot = sac_spot(arrangement, trial.lungs.sacs[i], pose)
  if pose.drops.is_empty() { [spot] } else { [spot, soap_spot(arrangement, tip, pose)] }
}

fn bare_spot(arrangement: Arrangement, tip: Int) -> Spot {
  name = names.tip_name(arrangement, tip)
  center = anatomy.tube(arrangement.tree, tip).sac_center(bare_tip_radius)
  Spot { kind: :tip, place: tip, piece: none, name, center, radius: bare_tip_radius }
}

fn sac_spot(arrangement: Arrangement, sac: Sac, pose: Pose) -> Spot {
  Spot {
    kind: :tip,
    place: sac.tip,
    piece: arrangement.find(:sac(sac.size), sac.tip),
    name: names.tip_name(arrangement, sac.tip),
    center: pose.center,
    radius: pose.radius,
    // It stops short of the drops on the skin, and is there even if the sac shrinks to nothing.
    cores: [Core { at: Point {}, radius: (pose.radius - 3.0).clamp(4.0, 20.0) }],
  }
}

fn soap_spot(arrangement: Arrangement, tip: Int, pose: Pose) -> Spot {
  offset = pose.soap_side * (pose.radius + 12.0)
  Spot {
    kind: :soap,
    place: tip,
    piece: arrangement.find(:drop, tip),
    name: names.soap_name(arrangement, tip),
    center: pose.center + offset,
    radius: 13.0,
    cores: pose.drops.map(drop => Core { at: drop - offset, radius: 12.0 }),
  }
}

fn tube_spot(arrangement: Arrangement, tube: Int) -> Spot {
  Spot {
    kind: :tube,
    place: tube,
    piece: arrangement.pieces.find_where(piece => piece.at == tube and piece.part.is_for_tube()),
    name: names.tube_name(arrangement, tube),
    center: anatomy.tube(arrangement.tree, tube).at(0.5),
    radius: 18.0,
  }
}
