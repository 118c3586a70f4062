// How air moves between chambers. The brief's two rules about air are proved here.

// A way between two chambers. `ease` is how much air passes in a step for each thousand of
// difference in pressure.
pub data Link { a: Int, b: Int, ease: Int } where ease >= 0

pub data Flow { from: Int, to: Int, amount: Int }

// What a flow adds to a chamber, which is negative if it takes air away.
pub fn Flow.gain(self, chamber: Int) -> Int {
  (if @to == chamber { @amount } else { 0 }) - (if @from == chamber { @amount } else { 0 })
}

// A tube, as the air sees it: the chambers that lie past it.
pub data Passage { beyond: List<Int> }

// What a flow carries in through a tube, which is negative if it comes out.
fn Flow.inflow(self, passage: Passage) -> Int {
  (if passage.beyond.has(@to) { @amount } else { 0 })
    - (if passage.beyond.has(@from) { @amount } else { 0 })
}

pub fn Passage.inflow(self, flows: [Flow]) -> Int { flows.sum(flow => flow.inflow(self)) }

// One chamber lost at least this much, the other gained it, and each tube between them carried it.
pub spec fn runs(flows: [Flow], passages: [Passage], from: Int, to: Int, amount: Int) -> Bool {
  flows.sum(flow => flow.gain(from)) <= -amount
    and flows.sum(flow => flow.gain(to)) >= amount
    and every passage in passages {
      match (passage.beyond.has(from), passage.beyond.has(to)) {
        (false, true) => flows.sum(flow => flow.inflow(passage)) >= amount
        (true, false) => flows.sum(flow => flow.inflow(passage)) <= -amount
        else => true
      }
    }
}

// How much air ran all the way from one chamber to the other, when the flows are added up.
pub fn current(flows: [Flow], passages: [Passage], from: Int, to: Int) -> Int {
  claim if result != 0 { result > 0 and runs(flows, passages, from, to, result) }
  claim not runs(flows, passages, from, to, result + 1)

  var least = min(-flows.sum(flow => flow.gain(from)), flows.sum(flow => flow.gain(to)))
  for passage in passages {
    if passage.beyond.has(from) == passage.beyond.has(to) { continue }
    inflow = passage.inflow(flows)
    least = min(least, if passage.beyond.has(to) { inflow } else { -inflow })
  }

  max(least, 0)
}

// Shares are in billionths.
pub const whole_share = 1_000_000_000

// The share of what one chamber lost that ended up in the other. Air mixes at a fork, and leaves by
// each tube in proportion to what that carries. A passage must be listed before those beyond it.
pub fn share(flows: [Flow], passages: [Passage], from: Int, to: Int) -> Int {
  claim 0 <= result <= whole_share
  claim if result > 0 { runs(flows, passages, from, to, 1) }

  if current(flows, passages, from, to) == 0 { return 0 }
  up = passages.filter(passage => passage.beyond.has(from) and not passage.beyond.has(to))
  down = passages.filter(passage => passage.beyond.has(to) and not passage.beyond.has(from))
  carried = (up.reversed() + down).map(passage => passage.inflow(flows).abs())

  // A fork joins three tubes. So if less goes on than came, the rest left by the third, and
  // otherwise none did.
  var left = whole_share
  for i in 1..carried.size {
    if carried[i] < carried[i - 1] { left = left * carried[i] / carried[i - 1] }
  }

  left
}

// Moves one step's air along each link, and returns what moved.
pub fn exchange(
  edit air: List<Int>,
  pressures: [Int],
  links: [Link],
  passages: [Passage],
) -> List<Flow> {
  require pressures.size == air.size
  claim every flow in result { 0 <= flow.from < air.size and 0 <= flow.to < air.size }

  // Air goes from higher pressure to lower.
  claim every flow in result {
    flow.amount > 0 and pressures[flow.from] > pressures[flow.to]
  }

  // Nor do the flows add up to a current that runs uphill.
  claim every from in 0..air.size {
    every to in 0..air.size { not runs_uphill(result, passages, pressures, from, to) }
  }

  // Those flows are the only way that any chamber's air changes.
  claim air.size == old air.size
  claim every i in 0..air.size { air[i] == (old air)[i] + result.sum(flow => flow.gain(i)) }

  // None goes missing, and no chamber gives what it hasn't got.
  claim air.sum() == old air.sum()
  claim every i in 0..air.size {
    if (old air)[i] >= 0 { air[i] >= 0 }
  }

  before = copy air
  var flows = List<Flow>()
  for link in links {
    (from, to) = if pressures[link.a] > pressures[link.b] {
      (link.a, link.b)
    } else {
      (link.b, link.a)
    }

    amount = min((pressures[from] - pressures[to]) * link.ease / 1000, air[from])
    if amount > 0 {
      air[from] -= amount
      air[to] += amount
      flows.push(Flow { from, to, amount })
    }
  }

  // Flows that are each downhill can add up to a current that isn't, where damping, rounding or an
  // empty sac has cut some of them short. Such air runs back.
  for low in 0..air.size {
    invariant every from in 0..low {
      every to in 0..air.size { not runs_uphill(flows, passages, pressures, from, to) }
    }

    for high in 0..air.size {
      invariant every from in 0..low {
        every to in 0..air.size { not runs_uphill(flows, passages, pressures, from, to) }
      }

      invariant every to in 0..high { not runs_uphill(flows, passages, pressures, low, to) }

      is_suspect =
        pressures[low] < pressures[high] and air[low] < before[low] and air[high] > before[high]
      if not is_suspect { continue }
      amount = current(flows, passages, low, high)
      if amount > 0 {
        proof running_back_starts_nothing(flows, passages, Flow { from: high, to: low, amount })
        air[high] -= amount
        air[low] += amount
        flows.push(Flow { from: high, to: low, amount })
      }
    }
  }

  flows
}

pub spec fn runs_uphill(
  flows: [Flow],
  passages: [Passage],
  pressures: [Int],
  from: Int,
  to: Int,
) -> Bool {
  pressures[from] < pressures[to] and runs(flows, passages, from, to, 1)
}

// Sending a whole current back ends it, and turns no tube round, so one pass over them is enough.
proof fn running_back_starts_nothing(flows: [Flow], passages: [Passage], back: Flow) {
  require back.amount > 0 and runs(flows, passages, back.to, back.from, back.amount)
  require not runs(flows, passages, back.to, back.from, back.amount + 1)
  claim not runs(flows + [back], passages, back.to, back.from, 1)
  claim every from: Int {
    every to: Int {
      if runs(flows + [back], passages, from, to, 1) { runs(flows, passages, from, to, 1) }
    }
  }
}
