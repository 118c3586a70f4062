fn drained(size: SacSize, drops: Drops) -> Sac { Sac { tip: 2, size, drops, fluid: 0 } }

fn when_full(size: SacSize, drops: Drops) -> Int { drained(size, drops).pressure(capacity(size)) }

// The tissue adds 400 + 333 to the lining of any full sac.
expect when_full(:small, 0) == 2240 + 733
expect when_full(:middling, 0) == 1600 + 733
expect when_full(:big, 0) == 1200 + 733
expect when_full(:small, 2) == when_full(:big, 0)

test "a sac that's nearly empty squeezes harder as it shrinks" (size: SacSize, drops: Drops) {
  sac = drained(size, drops)
  expect sac.pressure(capacity(size) / 5) > sac.pressure(capacity(size) / 3)
}

test "each drop softens a sac" (size: SacSize) {
  drops = each(0..max_drops)
  expect when_full(size, drops + 1) < when_full(size, drops)
}

test "a sac opens when its fluid has drained, and closes below a sixth full" {
  var sac = Sac(2, :small, 0)
  sac.drain(30_000)
  expect sac.fluid == 9000 and not sac.is_open(30_000)
  sac.drain(0)
  expect sac.fluid == 9000
  sac.drain(36_000)
  expect sac.is_open(15_000) and not sac.is_open(14_999)
}
