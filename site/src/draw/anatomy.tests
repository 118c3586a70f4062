import ../rules/sac { capacity }

test "the fullest sacs stay on the page, and clear of each other" (tree: Tree) {
  radius = sac_radius(tree, capacity(:big) * 3 / 2)
  centers = tree.tips().map(tip => tube(tree, tip).sac_center(radius))
  for i, center in centers {
    expect radius <= center.x <= width - radius and radius <= center.y <= height - radius
    expect centers[..i].all(other => (other - center).length() >= 2.0 * radius)
  }
}

test "a peg is drawn narrower, and a straw wider" {
  twig = tube(:pair, 2)
  expect twig.radius_at(0.5, :peg) < twig.radius_at(0.5, none) < twig.radius_at(0.5, :straw)
}
