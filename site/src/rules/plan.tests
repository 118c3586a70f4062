test "a plan names a tip by its letter, and a tube by the tips that it feeds" {
  made = planned(:three, Plan { small: "C", big: "A B", drops: "C C", pegs: "BC", straws: "A" })
  expect made.parts() == [:sac(:small), :sac(:big), :sac(:big), :drop, :drop, :peg, :straw]
  expect made.places() == [5, 2, 4, 5, 5, 3, 2]
}

expect planned(:pair, Plan { big: "B", pegs: "tray A" }).places() == [3, none, 2]

test "no two tubes of a tree have the same name" (tree: Tree) {
  for tube in tree.branches() {
    expect place_named(tree.letters_beyond(tube).join(""), tree) == tube
  }
}
