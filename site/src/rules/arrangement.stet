// Where each of a tray's parts is. On one tray, parts are only ever moved, so none is made or lost.
import ./sac { Drops, SacSize, max_drops }
import ./tree { Tree }

// A drop coats a sac, a peg pinches a tube, and a straw widens one.
pub type Part = sac(SacSize) | drop | peg | straw

pub fn Part.is_sac(self) -> Bool { self is :sac(_) }
pub fn Part.is_for_tube(self) -> Bool { self is :peg | :straw }

// `at` is a tube, or none for the tray. A sac and its drops are at the tube whose tip they're on.
pub data Piece { part: Part, at: Int? }

// Other files can only change this by `move`, so any Arrangement is one that a player could make.
pub type Arrangement { pub readonly tree: Tree, pub readonly pieces: List<Piece> }
  // Pegs and straws are on branches, and sacs and drops are on tips.
  claim every piece in @pieces { is_well_placed(piece, @tree) }
  // A tip has at most one sac, and a tube at most one peg or straw.
  claim every i, a in @pieces {
    every j, b in @pieces { i == j or not are_crowded(a, b) }
  }
  // Each drop is on a sac, which has at most three.
  claim every piece in @pieces {
    if piece.part == :drop and piece.at is some(tip) { has_sac(@pieces, tip) }
  }
  claim every tip: Int { drops_on(@pieces, tip) <= 3 }

pub spec fn is_well_placed(piece: Piece, tree: Tree) -> Bool {
  place = piece.at else return true
  if piece.part.is_for_tube() { tree.branches().has(place) } else { tree.tips().has(place) }
}

spec fn are_crowded(a: Piece, b: Piece) -> Bool {
  a.at is not none
    and a.at == b.at
    and ((a.part.is_sac() and b.part.is_sac()) or (a.part.is_for_tube() and b.part.is_for_tube()))
}

pub spec fn has_sac(pieces: [Piece], tip: Int) -> Bool {
  any piece in pieces { piece.part.is_sac() and piece.at == tip }
}

pub spec fn drops_on(pieces: [Piece], tip: Int) -> Int {
  pieces.count(piece => piece.part == :drop and piece.at == tip)
}

pub spec fn Arrangement.has_room_for(self, piece: Piece, to: Int?) -> Bool {
  place = to else return true
  match piece.part {
    :sac(_) => @tree.tips().has(place)
    :peg | :straw => @tree.branches().has(place)
    :drop => piece.at == to or (has_sac(@pieces, place) and drops_on(@pieces, place) < 3)
  }
}

// Everything begins in the tray.
pub fn Arrangement.new(tree: Tree, parts: [Part]) -> Arrangement {
  claim result.tree == tree and result.parts() == parts
  claim every piece in result.pieces { piece.at is none }

  Arrangement { tree, pieces: parts.map(part => Piece { part, at: none }) }
}

pub fn Arrangement.parts(self) -> List<Part> { @pieces.map(piece => piece.part) }

pub fn Arrangement.places(self) -> List<Int?> { @pieces.map(piece => piece.at) }

pub fn Arrangement.cleared(self) -> Arrangement { Arrangement(@tree, @parts()) }

// The same, but for one drop that has gone altogether.
pub fn Arrangement.without_drop(self, index: Int) -> Arrangement {
  require 0 <= index < @pieces.size and @pieces[index].part == :drop

  // If it was lying in the tray, all that's on the tree is as it was.
  claim result.tree == @tree
  claim if @pieces[index].at is none {
    result.pieces.filter(piece => piece.at is not none)
      == @pieces.filter(piece => piece.at is not none)
  }

  Arrangement { tree: @tree, pieces: @pieces[..index] + @pieces[index + 1..] }
}

// Whether it has the other's tree and parts, wherever they are, but for one drop.
pub fn Arrangement.is_one_drop_short_of(self, other: Arrangement) -> Bool {
  (parts, others) = (@parts(), other.parts())
  @tree == other.tree
    and parts.filter(part => part != :drop) == others.filter(part => part != :drop)
    and parts.count(part => part == :drop) == others.count(part => part == :drop) - 1
}

pub fn Arrangement.count(self, part: Part, at: Int?) -> Int {
  @pieces.count(piece => piece == Piece { part, at })
}

// The index of such a piece, if there's one there.
pub fn Arrangement.find(self, part: Part, at: Int?) -> Int? { @pieces.find(Piece { part, at }) }

pub fn Arrangement.sac_at(self, tip: Int) -> SacSize? {
  claim every size: SacSize {
    (result == size) == @pieces.has(Piece { part: :sac(size), at: tip })
  }

  SacSize.all.first_where(size => @count(:sac(size), tip) > 0)
}

pub fn Arrangement.drops_at(self, tip: Int) -> Drops {
  claim result == drops_on(@pieces, tip)

  @count(:drop, tip)
}

// The peg or straw that's on a tube.
pub fn Arrangement.fitting_at(self, tube: Int) -> Part? {
  claim every part: Part {
    (result == part) == (part is :peg | :straw and @pieces.has(Piece { part, at: tube }))
  }

  @pieces.first_where(piece => piece.at == tube and piece.part.is_for_tube())?.part
}

pub fn Arrangement.sacs_in_tray(self) -> Int {
  @pieces.count(piece => piece.part.is_sac() and piece.at is none)
}

// The places on the tree where a piece could be put down, including where it is now.
pub fn Arrangement.places_for(self, index: Int) -> List<Int> {
  require 0 <= index < @pieces.size
  claim every place: Int { result.has(place) == @has_room_for(@pieces[index], place) }

  piece = @pieces[index]
  match piece.part {
    :sac(_) => @tree.tips()
    :peg | :straw => @tree.branches()
    :drop => @tree.tips().filter(tip => {
      @sac_at(tip) is not none and (@drops_at(tip) < max_drops or piece.at == tip)
    })
  }
}

// Moves a piece to a place on the tree, or to the tray, and does nothing if it can't go there.
// Whatever is in its way changes places with it, and a sac takes its drops along.
pub fn Arrangement.move(edit self, index: Int, to: Int?) {
  require 0 <= index < @pieces.size
  spec piece = (old @pieces)[index]
  spec has_room = (old self).has_room_for(piece, to)
  claim @tree == old @tree and @parts() == old @parts()
  claim @pieces.size == old @pieces.size
  claim if has_room { @pieces[index].at == to } else { identical(self, old self) }
  claim every i, other in old @pieces {
    if has_room and i != index {
      @pieces[i].at
        == if goes_with(other, piece.part, piece.at) {
          to
        } else if goes_with(other, piece.part, to) {
          piece.at
        } else {
          other.at
        }
    }
  }

  if to is some(place) and not @places_for(index).has(place) { return }
  moved = copy @pieces[index]
  @pieces = @pieces.map(other => Piece { ..other, at: place_after(other, moved, to) })
  @pieces[index].at = to

  // Either one drop went where there was room, or each tip's drops all came from one place.
  prove every tip: Int { drops_on(@pieces, tip) <= 3 } by {
    if moved.part == :drop {
      prove @pieces == (old @pieces).with_item_at(index, Piece { part: :drop, at: to })
    } else {
      source = if to == tip { moved.at } else if moved.at == tip { to } else { tip }
      no_more_drops(old @pieces, source else tip, @pieces, tip)
    }
  }
}

// If all the drops at one tip came from another, there are no more than that one had.
pub proof fn no_more_drops(before: [Piece], source: Int, after: [Piece], tip: Int) {
  require before.size == after.size
  require every i, piece in after {
    if piece.part == :drop and piece.at == tip {
      before[i].part == :drop and before[i].at == source
    }
  }

  claim drops_on(after, tip) <= drops_on(before, source)

  if after.size > 0 { no_more_drops(before[1..], source, after[1..], tip) }
}

// As it would be after a move. Claims use this too, since they can't call a function that edits.
pub fn Arrangement.moved(take self, index: Int, to: Int?) -> Arrangement {
  @move(index, to)
  self
}

// Whether `other` has to move when such a part leaves this place, or comes to it.
pub spec fn goes_with(other: Piece, part: Part, place: Int?) -> Bool {
  place is not none and other.at == place and match part {
    :sac(_) => other.part is :sac(_) | :drop
    :peg | :straw => other.part is :peg | :straw
    :drop => false
  }
}

// Where another piece ends up when `moved` goes to `to`.
fn place_after(other: Piece, moved: Piece, to: Int?) -> Int? {
  is_involved = moved.part != :drop and moved.part.is_for_tube() == other.part.is_for_tube()
  if not is_involved or other.at is none { return other.at }
  if other.at == moved.at { to } else if other.at == to { moved.at } else { other.at }
}

// Puts each part in its place, in order.
pub fn arrange(tree: Tree, places: [(Part, Int)]) -> Arrangement {
  var arrangement = Arrangement(tree, places.map(place => place.0))
  for index, place in places { arrangement.move(index, place.1) }
  arrangement
}
