fn places(arrangement: Arrangement) -> List<Int?> { arrangement.pieces.map(piece => piece.at) }

fn fitted_pair() -> Arrangement {
  arrange(:three, [(:sac(:small), 2), (:sac(:big), 4), (:drop, 2), (:peg, 2), (:straw, 3)])
}

test "two sacs change places with their drops, and leave the tubes alone" {
  var arrangement = fitted_pair()
  arrangement.move(1, 2)
  expect places(arrangement) == [4, 2, 4, 2, 3]
}

test "a sac that's put back in the tray gives back its drops" {
  var arrangement = fitted_pair()
  arrangement.move(0, none)
  expect places(arrangement) == [none, 4, none, 2, 3]
  expect arrangement.sacs_in_tray() == 1
}

test "a sac from the tray sends back the one that it replaces" {
  var arrangement = fitted_pair()
  arrangement.move(1, none)
  arrangement.move(1, 2)
  expect places(arrangement) == [none, 2, none, 2, 3]
}

test "a peg and a straw change places" {
  var arrangement = fitted_pair()
  arrangement.move(3, 3)
  expect places(arrangement) == [2, 4, 2, 3, 2]
}

test "a sac is refused at a fork, a drop at a bare tip, and a peg on the windpipe" {
  (index, to) = each((0, 3), (2, 5), (3, 1))
  var arrangement = fitted_pair()
  arrangement.move(index, to)
  expect arrangement == fitted_pair()
}

test "a sac takes three drops and no more" {
  arrangement = arrange(:pair, [(:sac(:big), 2), (:drop, 2), (:drop, 2), (:drop, 2), (:drop, 2)])
  expect places(arrangement) == [2, 2, 2, 2, none]
}

test "no moves crowd a place, or leave a drop without a sac" (tree: Tree, moves: List<(u8, u8)>) {
  parts: List<Part> = [
    :sac(:small), :sac(:small), :sac(:big), :drop, :drop, :drop, :drop, :peg, :straw,
  ]
  var arrangement = Arrangement(tree, parts)
  for (index, place) in moves {
    to = Int(place) % tree.joints().size
    arrangement.move(Int(index) % parts.size, if to == 0 { none } else { to })
  }

  for tube in 0..tree.joints().size {
    here = arrangement.pieces.filter(piece => piece.at == tube)
    sacs = here.count(piece => piece.part.is_sac())
    expect sacs <= tree.tips().count(tip => tip == tube)
    expect here.count(piece => piece.part == :drop) <= 3 * sacs
    expect here.count(piece => piece.part.is_for_tube()) <= (if tube < 2 { 0 } else { 1 })
  }
}
