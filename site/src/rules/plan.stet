// An arrangement as it's written by hand, in the page's own letters.
import ./arrangement { Arrangement, Part, Piece }
import ./tree { Tree }

// Each word is the place of one part. A tip goes by its letter, and a tube by the letters of the
// tips that it feeds. So `pegs: "C AB tray"` has a peg on the tube to C, one on the tube to A and
// B, and a third that's left in the tray.
pub data Plan {
  small: Text = "",
  middling: Text = "",
  big: Text = "",
  drops: Text = "",
  pegs: Text = "",
  straws: Text = "",
}

// It has just the parts that are named, in the order of the fields above.
pub fn planned(tree: Tree, plan: Plan) -> Arrangement {
  wanted = pieces(:sac(:small), plan.small, tree)
    + pieces(:sac(:middling), plan.middling, tree)
    + pieces(:sac(:big), plan.big, tree)
    + pieces(:drop, plan.drops, tree)
    + pieces(:peg, plan.pegs, tree)
    + pieces(:straw, plan.straws, tree)
  var made = Arrangement(tree, wanted.map(piece => piece.part))
  for index, piece in wanted { made.move(index, piece.at) }
  if made.pieces != wanted { panic("a plan puts a part where there's no room for it") }
  made
}

fn pieces(part: Part, places: Str, tree: Tree) -> List<Piece> {
  places.words().list().map(word => Piece { part, at: place_named(word, tree) })
}

fn place_named(word: Str, tree: Tree) -> Int? {
  if word == "tray" { return none }
  tree.branches().first_where(tube => tree.letters_beyond(tube).join("") == word)
    else panic("a plan names a tube that its tree doesn't have")
}
