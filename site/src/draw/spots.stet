// The places in the drawing where a part can be picked up or put down.
import ../rules/arrangement { Arrangement, Part }
import ../rules/names
import ../rules/sac { fluid_at_birth }
import ./anatomy
import ./point { Point }
import ../rules/tree { Tree }

pub const bare_tip_radius = 30.0

// How far outside a spot a part can be dropped, in the drawing's units.
const reach = 55.0

pub type Kind = tip | soap | tube

pub data Spot { kind: Kind, place: Int, piece: Int?, name: Text, center: Point, radius: F64 }

pub fn Spot.is_for(self, part: Part) -> Bool { part.is_for_tube() == (@kind == :tube) }

pub fn spots(arrangement: Arrangement) -> List<Spot> {
  tips = arrangement.tree.tips().flat_map(tip => {
    spot = tip_spot(arrangement, tip)
    if arrangement.drops_at(tip) > 0 { [spot, soap_spot(arrangement, spot)] } else { [spot] }
  })

  tips + arrangement.tree.branches().map(tube => tube_spot(arrangement, tube))
}

// The place that's meant when a piece is dropped at this point, even if it has no room.
pub fn place_under(arrangement: Arrangement, piece: Int, point: Point) -> Int? {
  tree = arrangement.tree
  suited = spots(arrangement).filter(spot => spot.is_for(arrangement.pieces[piece].part))
  nearest = try suited.min_by(spot => spot.distance_to(point, tree))
  if nearest.distance_to(point, tree) <= reach { nearest.place } else { none }
}

// A tube's spot is at its middle, but a part can be dropped anywhere along it.
fn Spot.distance_to(self, point: Point, tree: Tree) -> F64 {
  nearest = if @kind == :tube { anatomy.tube(tree, @place).nearest_to(point) } else { @center }
  (point - nearest).length() - @radius
}

// Drops sit on the side of their sac that faces up, clear of its number and its tube. `lean` is
// how far they lean away from the tube.
pub fn soap_side(tube: anatomy.Tube, lean: F64 = 0.6) -> Point {
  side = tube.direction(1.0).across()
  (side * (if side.y > 0.0 { -1.0 } else { 1.0 }) + tube.direction(1.0) * lean).unit()
}

fn tip_spot(arrangement: Arrangement, tip: Int) -> Spot {
  tree = arrangement.tree
  (piece, radius) = match arrangement.sac_at(tip) {
    some(size) =>
      (arrangement.find(:sac(size), tip), anatomy.sac_radius(tree, fluid_at_birth(size)))
    none => (none, bare_tip_radius)
  }

  center = anatomy.tube(tree, tip).sac_center(radius)
  Spot { kind: :tip, place: tip, piece, name: names.tip_name(arrangement, tip), center, radius }
}

fn soap_spot(arrangement: Arrangement, sac: Spot) -> Spot {
  Spot {
    kind: :soap,
    place: sac.place,
    piece: arrangement.find(:drop, sac.place),
    name: names.soap_name(arrangement, sac.place),
    center: sac.center + soap_side(anatomy.tube(arrangement.tree, sac.place)) * (sac.radius + 12.0),
    radius: 13.0,
  }
}

fn tube_spot(arrangement: Arrangement, tube: Int) -> Spot {
  Spot {
    kind: :tube,
    place: tube,
    piece: arrangement.pieces.find_where(piece => piece.at == tube and piece.part.is_for_tube()),
    name: names.tube_name(arrangement, tube),
    center: anatomy.tube(arrangement.tree, tube).at(0.5),
    radius: 18.0,
  }
}
