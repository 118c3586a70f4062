import ./arrangement { Part, arrange }

fn after_breathing_in(places: [(Part, Int)]) -> Lungs {
  var lungs = Lungs(arrange(:pair, places))
  for _ in 0..110 { lungs.step(9000, :wide) }
  lungs
}

// Whether a sac ever swells while the lungs breathe out.
fn steals(take lungs: Lungs, sac: Int) -> Bool {
  for _ in 0..140 {
    lungs.step(-3000, :narrow)
    if lungs.gain(sac) > 0 and lungs.air[1 - sac] < capacity(lungs.sacs[1 - sac].size) {
      return true
    }
  }

  false
}

test "lungs begin with fluid and no air, and a breath in opens them" {
  places: List<(Part, Int)> = [(:sac(:small), 2), (:sac(:big), 3)]
  before = Lungs(arrange(:pair, places))
  expect before.held() == 0 and before.sacs.map(sac => sac.fluid) == [54_000, 188_160]
  after = after_breathing_in(places)
  expect after.is_open(0) and after.is_open(1)
  expect after.held() == after.air[0] + after.air[1]
}

test "on the way out, a big sac steals from a small one" {
  lungs = after_breathing_in([(:sac(:small), 2), (:sac(:big), 3)])
  expect steals(lungs, 1) and not steals(lungs, 0)
}

test "twins on equal tubes share equally" (size: sac.SacSize) {
  lungs = after_breathing_in([(:sac(size), 2), (:sac(size), 3)])
  expect lungs.air[0] == lungs.air[1] and not steals(lungs, 0)
}
