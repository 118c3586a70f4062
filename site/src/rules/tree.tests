expect Tree.all.map(tree => tree.tips().size) == [2, 3, 3, 4, 5, 6, 7]
expect Tree.three.branches() == [2, 3, 4, 5]
expect Tree.three.tips() == [2, 4, 5]
expect Tree.pair.length(windpipe) == 170
expect Tree.pair.length(2) == 152

test "a tube is named for the tips that it feeds" {
  expect Tree.three.letters(2) == "A"
  expect Tree.three.letters(3) == "B and C"
  expect Tree.five.letters(2) == "A, B and C"
}

test "a parent comes before its children" (tree: Tree) {
  for branch in tree.branches() { expect windpipe <= tree.joints()[branch].parent < branch }
}
