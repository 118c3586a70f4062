test "air runs downhill, whichever way round a link is written" {
  var air: List<Int> = [100, 100, 100]
  links = [Link { a: 0, b: 1, ease: 500 }, Link { a: 1, b: 2, ease: 2000 }]
  flows = exchange(edit air, [10, 30, 25], links, [])
  expect flows == [Flow { from: 1, to: 0, amount: 10 }, Flow { from: 1, to: 2, amount: 10 }]
  expect air == [110, 80, 110]
}

test "nothing moves between equal pressures" {
  var air: List<Int> = [5, 900]
  expect exchange(edit air, [7, 7], [Link { a: 0, b: 1, ease: 9000 }], []).is_empty()
  expect air == [5, 900]
}

test "a chamber gives no more than it holds" {
  var air: List<Int> = [5, 0]
  _ = exchange(edit air, [1000, 0], [Link { a: 0, b: 1, ease: 1000 }], [])
  expect air == [0, 5]
}

// Chamber 0 gives 10 to 1, and 2 gives 4 to 3. If 1 and 2 hang from one fork, then 4 of what 1
// gains has come from 2, whose pressure is lower. If 0 and 1 do, the two flows never meet.
test "air that the tubes would carry uphill runs back, and no other air does" {
  (fork, after) =
    each<(List<Int>, List<Int>)>(([1, 2], [90, 106, 100, 104]), ([0, 1], [90, 110, 96, 104]))
  var air: List<Int> = [100, 100, 100, 100]
  links = [Link { a: 0, b: 1, ease: 1000 }, Link { a: 2, b: 3, ease: 400 }]
  _ = exchange(edit air, [40, 30, 20, 10], links, [Passage { beyond: fork }])
  expect air == after
}

// Chambers 0 and 1 hang from one fork, and 2 is across the windpipe from it. Of the 100 that 0
// loses, 40 turns into 1. The other 60 mixes with 240 from the room, and 2 takes all of that.
test "air that's added at a fork takes nothing from a share, and air that turns off does" {
  passages = [Passage { beyond: [0, 1] }] + [0, 1, 2].map(sac => Passage { beyond: [sac] })
  flows = [
    Flow { from: 0, to: 1, amount: 10 },
    Flow { from: 0, to: 2, amount: 90 },
    Flow { from: 3, to: 1, amount: 30 },
    Flow { from: 3, to: 2, amount: 210 },
  ]

  expect [0, 1, 2].map(to => share(flows, passages, 0, to)) == [0, 400_000_000, 600_000_000]
  expect share(flows, passages, 1, 2) == 0
}
