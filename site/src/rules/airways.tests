import ./arrangement { arrange }

fn eases(fittings: [(Part, Int)]) -> List<Int> {
  links(arrange(:pair, fittings), [2, 3, mouth], 1000).map(link => link.ease)
}

// Each branch is 152 long, for an ease of 4605. Across a fork, two tubes' eases are multiplied, and
// divided by the sum of all three. The links are A to B, A to the room, and B to the room.
expect eases([]) == [4605 * 4605 / 10_210, 4_605_000 / 10_210, 4_605_000 / 10_210]
expect eases([(:peg, 2)]) == [921 * 4605 / 6526, 921_000 / 6526, 4_605_000 / 6526]
expect eases([(:straw, 3)]) == [4605 * 18_421 / 24_026, 4_605_000 / 24_026, 18_421_000 / 24_026]

test "a tip with no sac is a dead end" {
  expect links(arrange(:pair, []), [2, mouth], 1000)
    == [Link { a: 0, b: 1, ease: 4_605_000 / 5605 }]
}
