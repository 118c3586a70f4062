// How air moves between chambers. The brief's two rules about air are proved here.

// A way between two chambers. `ease` is how much air passes in a tick for each thousand of
// difference in pressure.
pub data Link { a: Int, b: Int, ease: Int } where ease >= 0

pub data Flow { from: Int, to: Int, amount: Int }

// What a flow adds to a chamber, which is negative if it takes air away.
pub fn Flow.gain(self, chamber: Int) -> Int {
  (if @to == chamber { @amount } else { 0 }) - (if @from == chamber { @amount } else { 0 })
}

// Moves one tick's air along each link, and returns what moved.
pub fn exchange(edit air: List<Int>, pressures: [Int], links: [Link]) -> List<Flow> {
  require pressures.size == air.size
  claim every flow in result { 0 <= flow.from < air.size and 0 <= flow.to < air.size }

  // Air goes from higher pressure to lower.
  claim every flow in result {
    flow.amount > 0 and pressures[flow.from] > pressures[flow.to]
  }

  // Those flows are the only way that any chamber's air changes.
  claim air.size == old air.size
  claim every i in 0..air.size { air[i] == (old air)[i] + result.sum(flow => flow.gain(i)) }

  // None goes missing, and no chamber gives what it hasn't got.
  claim air.sum() == old air.sum()
  claim every i in 0..air.size {
    if (old air)[i] >= 0 { air[i] >= 0 }
  }

  var flows = List<Flow>()
  for link in links {
    (from, to) = if pressures[link.a] > pressures[link.b] {
      (link.a, link.b)
    } else {
      (link.b, link.a)
    }

    amount = min((pressures[from] - pressures[to]) * link.ease / 1000, air[from])
    if amount > 0 {
      air[from] -= amount
      air[to] += amount
      flows.push(Flow { from, to, amount })
    }
  }

  flows
}
