import ./helpers { bare_pair }

fn lasting(lengths: [Int?]) -> List<Setback> {
  lengths.map(steps => Setback {
    arrangement: bare_pair,
    tip: 2,
    breath: 1,
    cause: :waterlogged,
    steps,
  })
}

expect furthest(lasting([])) is none and furthest(lasting([232])) is none
expect furthest(lasting([229, 232])) == 1
expect furthest(lasting([229, 489, 232, 489])) == 1
expect furthest(lasting([none, 489, 232])) is none

expect in_margin(lasting([])).is_empty()
expect in_margin(lasting([229, 489, 232])) == [0, 1, 2]
expect in_margin(lasting([229, 489, 232, 227, 483])) == [1, 2, 3, 4]
expect in_margin(lasting([229, 489, 232, 227, 483, 489])) == [1, 3, 4, 5]
