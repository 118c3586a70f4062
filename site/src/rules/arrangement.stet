// Where each of a tray's parts is. Parts are only ever moved, so none is made or lost.
import ./sac { Drops, SacSize, max_drops }
import ./tree { Tree }

// A drop coats a sac, a peg pinches a tube, and a straw widens one.
pub type Part = sac(SacSize) | drop | peg | straw

pub fn Part.is_sac(self) -> Bool { self is :sac(_) }
pub fn Part.is_for_tube(self) -> Bool { self is :peg | :straw }

// `at` is a tube, or none for the tray. A sac and its drops are at the tube whose tip they're on.
pub data Piece { part: Part, at: Int? }

// Other files can only change this by `move`, so any Arrangement is one that a player could make.
pub type Arrangement { pub readonly tree: Tree, pub readonly pieces: List<Piece> }

// Everything begins in the tray.
pub fn Arrangement.new(tree: Tree, parts: [Part]) -> Arrangement {
  Arrangement { tree, pieces: parts.map(part => Piece { part, at: none }) }
}

pub fn Arrangement.parts(self) -> List<Part> { @pieces.map(piece => piece.part) }

pub fn Arrangement.cleared(self) -> Arrangement { Arrangement(@tree, @parts()) }

pub fn Arrangement.count(self, part: Part, at: Int?) -> Int {
  @pieces.count(piece => piece == Piece { part, at })
}

// The index of such a piece, if there's one there.
pub fn Arrangement.find(self, part: Part, at: Int?) -> Int? { @pieces.find(Piece { part, at }) }

pub fn Arrangement.sac_at(self, tip: Int) -> SacSize? {
  SacSize.all.first_where(size => @count(:sac(size), tip) > 0)
}

pub fn Arrangement.drops_at(self, tip: Int) -> Drops { @count(:drop, tip) }

// The peg or straw that's on a tube.
pub fn Arrangement.fitting_at(self, tube: Int) -> Part? {
  @pieces.first_where(piece => piece.at == tube and piece.part.is_for_tube())?.part
}

pub fn Arrangement.sacs_in_tray(self) -> Int {
  @pieces.count(piece => piece.part.is_sac() and piece.at is none)
}

// The places on the tree where a piece could be put down, including where it is now.
pub fn Arrangement.places_for(self, index: Int) -> List<Int> {
  piece = @pieces[index]
  match piece.part {
    :sac(_) => @tree.tips()
    :peg | :straw => @tree.branches()
    :drop => @tree.tips().filter(tip => {
      @sac_at(tip) is not none and (@drops_at(tip) < max_drops or piece.at == tip)
    })
  }
}

// Moves a piece to a place on the tree, or to the tray, and does nothing if it can't go there.
// Whatever is in its way changes places with it, and a sac takes its drops along.
pub fn Arrangement.move(edit self, index: Int, to: Int?) {
  claim @tree == old @tree and @parts() == old @parts()

  if to is some(place) and not @places_for(index).has(place) { return }
  moved = copy @pieces[index]
  @pieces = @pieces.map(other => Piece { ..other, at: place_after(other, moved, to) })
  @pieces[index].at = to
}

// Where another piece ends up when `moved` goes to `to`.
fn place_after(other: Piece, moved: Piece, to: Int?) -> Int? {
  is_involved = moved.part != :drop and moved.part.is_for_tube() == other.part.is_for_tube()
  if not is_involved or other.at is none { return other.at }
  if other.at == moved.at { to } else if other.at == to { moved.at } else { other.at }
}

// Puts each part in its place, in order.
pub fn arrange(tree: Tree, places: [(Part, Int)]) -> Arrangement {
  var arrangement = Arrangement(tree, places.map(place => place.0))
  for index, place in places { arrangement.move(index, place.1) }
  arrangement
}
