// An arrangement with air in it.
import ./air { Flow, Link, Passage, exchange, runs_uphill, share }
import ./airways
import ./arrangement { Arrangement, Piece, drops_on }
import ./sac { Sac, capacity }
import ./tree { Tree, mouth }

// All the air that there is, which is far more than any lungs can hold.
pub const all_air = 100_000_000

// A newborn breathes out against a nearly shut throat, which is why the sacs find it easier to
// empty into each other than into the room. `ease` is for each 10,000 that the sacs hold.
pub table Throat | ease: Int {
  wide           | 36
  narrow         | 6
}

// The chambers are the sacs, in order, and then the room.
pub type Lungs {
  pub readonly sacs: List<Sac>,
  pub readonly air: List<Int>,
  pub readonly flows: List<Flow>,      // What moved on the latest step.
  pub readonly breathed_in: Int = 0,   // All the air that has come down the windpipe.
  pub readonly breathed_out: Int = 0,  // All that has gone back up it.
  pressures: List<Int>,                // What drove the latest flows.
  wide_links: List<Link>,
  narrow_links: List<Link>,
  passages: List<Passage>,
}
  claim @air.size == @pressures.size == @sacs.size + 1
  claim @air.sum() == all_air
  claim every amount in @air { amount >= 0 }
  claim @breathed_out >= 0 and @breathed_in == @air[..@sacs.size].sum() + @breathed_out
  claim every flow in @flows { 0 <= flow.from < @air.size and 0 <= flow.to < @air.size }
  // Each flow goes from the higher number to the lower.
  claim every flow in @flows {
    flow.amount > 0 and @pressure(flow.from) > @pressure(flow.to)
  }
  // The arrows never lead from one sac to another that has a higher number.
  claim every from in 0..@air.size {
    every to in 0..@air.size { not runs_uphill(@flows, @passages, @pressures, from, to) }
  }

// There's one sac for each that was clipped on, with its size and its drops, and there's no other.
pub spec fn Lungs.has_sacs_of(self, arrangement: Arrangement) -> Bool {
  are_sacs_of(@sacs, arrangement)
}

spec fn are_sacs_of(sacs: [Sac], arrangement: Arrangement) -> Bool {
  are_all_clipped_on = every sac in sacs {
    arrangement.pieces.has(Piece { part: :sac(sac.size), at: sac.tip })
      and sac.drops == drops_on(arrangement.pieces, sac.tip)
  }

  is_none_left_out = every piece in arrangement.pieces {
    if piece.part.is_sac() and piece.at is some(tip) {
      any sac in sacs { sac.tip == tip }
    }
  }

  is_none_repeated = every j in 0..sacs.size {
    every i in 0..j { sacs[i].tip < sacs[j].tip }
  }

  are_all_clipped_on and is_none_left_out and is_none_repeated
}

// Only the air and the fluid differ.
pub spec fn Lungs.is_built_like(self, other: Lungs) -> Bool {
  @wide_links == other.wide_links
    and @narrow_links == other.narrow_links
    and @passages == other.passages
    and @sacs.size == other.sacs.size
    and every i, sac in @sacs { sac == Sac { ..other.sacs[i], fluid: sac.fluid } }
}

pub fn Lungs.new(arrangement: Arrangement) -> Lungs {
  claim result.has_sacs_of(arrangement)
  claim result.breathed_in == 0 and every sac in result.sacs { sac.fluid > 0 }
  claim every i, sac in result.sacs { result.pressure(i) == sac.pressure(0) }

  sacs = sacs_for(arrangement)
  Lungs {
    air: List.filled(sacs.size, 0) + [all_air],
    flows: [],
    pressures: sacs.map(sac => sac.pressure(0)) + [0],
    wide_links: links_for(arrangement, sacs, :wide),
    narrow_links: links_for(arrangement, sacs, :narrow),
    passages: passages_for(arrangement.tree, sacs),
    sacs,
  }
}

fn sacs_for(arrangement: Arrangement) -> List<Sac> {
  claim are_sacs_of(result, arrangement)

  arrangement.tree.tips().filter_map(tip => {
    Sac(tip, try arrangement.sac_at(tip), arrangement.drops_at(tip))
  })
}

fn links_for(arrangement: Arrangement, sacs: [Sac], throat: Throat) -> List<Link> {
  windpipe_ease = sacs.sum(sac => capacity(sac.size)) * throat.ease / 10_000
  airways.links(arrangement, sacs.map(sac => sac.tip) + [mouth], windpipe_ease)
}

fn passages_for(tree: Tree, sacs: [Sac]) -> List<Passage> {
  tree.branches().map(tube => passage_to(sacs, tree.tips_beyond(tube)))
}

fn passage_to(sacs: [Sac], tips: [Int]) -> Passage {
  Passage { beyond: tips.filter_map(tip => sacs.find_where(sac => sac.tip == tip)) }
}

pub fn Lungs.room(self) -> Int { @sacs.size }

// The air that's in the sacs.
pub fn Lungs.held(self) -> Int { @air[..@room()].sum() }

// It's taken as the latest step began, so that it agrees with the flows that are drawn beside it.
pub fn Lungs.pressure(self, chamber: Int) -> Int { @pressures[chamber] }

pub fn Lungs.is_open(self, sac: Int) -> Bool {
  // It has drained, and is at least a sixth full.
  spec radius = @sacs[sac].size.radius
  claim result == (@sacs[sac].fluid == 0 and @air[sac] >= (radius * radius).ceil_div(6))

  @sacs[sac].is_open(@air[sac])
}

// What a chamber gained on the latest step.
pub fn Lungs.gain(self, chamber: Int) -> Int { @flows.sum(flow => flow.gain(chamber)) }

// The share of what one sac lost on the latest step that the other took, following the arrows.
pub fn Lungs.share_taken(self, from: Int, to: Int) -> Int { share(@flows, @passages, from, to) }

// The air in the sacs at these tips, and what they gained on the latest step.
pub fn Lungs.air_at(self, tips: [Int]) -> Int {
  passage_to(@sacs, tips).beyond.sum(sac => @air[sac])
}

pub fn Lungs.gain_at(self, tips: [Int]) -> Int { passage_to(@sacs, tips).inflow(@flows) }

// Lets one step pass. Pressures are measured against the inside of the chest, so the room's is high
// while the chest pulls, and below zero while it pushes.
pub fn Lungs.take_step(edit self, room_pressure: Int, throat: Throat) {
  spec sacs = old @sacs
  spec air = old @air
  claim @sacs.size == old @sacs.size and @is_built_like(old self)

  // The flows go by the pressures that the step began with, and air moves in no other way.
  claim every i, sac in sacs { @pressure(i) == sac.pressure(air[i]) }
  claim @pressure(@room()) == room_pressure
  claim every i in 0..@air.size { @air[i] == (old @air)[i] + @flows.sum(flow => flow.gain(i)) }

  // A sac that has drained stays drained.
  claim every i, sac in sacs { sac.fluid != 0 or @sacs[i].fluid == 0 }

  // What the room loses has been breathed in, and what it gains has been breathed out.
  claim @breathed_in == old @breathed_in + max((old @air)[@room()] - @air[@room()], 0)
  claim @breathed_out == old @breathed_out + max(@air[@room()] - (old @air)[@room()], 0)

  links = @damped(if throat == :wide { @wide_links } else { @narrow_links })
  room = @room()
  @pressures = List.filled_by(@sacs.size, i => @sacs[i].pressure(@air[i])) + [room_pressure]
  @flows = exchange(edit @air, @pressures, links, @passages)
  exhaled = @flows.sum(flow => flow.gain(room))
  if exhaled > 0 { @breathed_out += exhaled } else { @breathed_in -= exhaled }
  for i in 0..@sacs.size { @sacs[i].drain(@air[i]) }
}

// A very full sac is so stiff that one step's air through a wide tube would overshoot, and slosh
// back on the next. So a step may close only half of a sac's gap with the room, and half of its gap
// with the other sacs.
fn Lungs.damped(self, links: [Link]) -> List<Link> {
  stiffness = List.filled_by(@sacs.size, i => @sacs[i].stiffness(@air[i]))
  total_ease = List.filled_by(@sacs.size, i => {
    links.sum(link => if link.a == i or link.b == i { link.ease } else { 0 })
  })

  links.map(link => {
    Link { a, b, ease } = link
    millionths_closed = if b == @room() {
      ease * stiffness[a]
    } else {
      total_ease[a] * stiffness[a] + total_ease[b] * stiffness[b]
    }

    Link { a, b, ease: ease * 500_000 / max(millionths_closed, 500_000) }
  })
}
