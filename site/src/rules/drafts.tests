test "any arrangement is read back as it was kept" (tray: u8, moves: List<(u8, u8)>) {
  number = Int(tray) % 9 + 1
  var made = dealer.tray(number).unpacked(), drafts = Drafts {}
  for (piece, to) in moves {
    index = Int(piece) % made.pieces.size
    places = made.places_for(index)
    made.move(index, places.get(Int(to) % (places.size + 1)))
    drafts.keep(number, made)
  }

  expect json.decode<Drafts>(json.encode(drafts)).open(number).arrangement == made
}

// The first tray has a small sac, a big one and two drops, and its tips are 2 and 3.
fn opened(saved: Str) -> List<Int?> {
  json.decode<Drafts>(saved).open(1).arrangement.pieces.map(piece => piece.at)
}

expect opened(`{"places":[[1,[3,2,null,3]]]}`) == [3, 2, none, 3]
expect opened(`{"places":[[1,[-1,2,3,99]]]}`) == [none, 2, none, none]
expect opened(`{"places":[[1,[3,2]],[2,[3,2,3,3]]]}`) == [none, none, none, none]
