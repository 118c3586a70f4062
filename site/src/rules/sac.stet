// One air sac, and how hard it squeezes the air that's in it.
//
// Everything is a whole number, so that air is counted exactly and a try goes the same way in every
// browser. A sac is flat, like its drawing, so what it holds is the square of its radius. Pressures
// are in hundredths of the numbers that the page shows.

pub table SacSize | radius: Int {
  small           | 300
  middling        | 420
  big             | 560
}

pub const max_drops = 3
pub type Drops = Int where 0 <= it <= max_drops

// The surface tension of a sac's wet lining. Each drop makes a sac squeeze about as gently as a
// bare one of the next size up.
table tension(drops: Drops) -> Int {
  0    => 672_000
  1    => 486_000
  2    => 360_000
  else => 270_000
}

pub data Sac { tip: Int, size: SacSize, drops: Drops, fluid: Int }

// A sac before its first breath.
pub fn Sac.new(tip: Int, size: SacSize, drops: Drops) -> Sac {
  Sac { tip, size, drops, fluid: fluid_at_birth(size) }
}

// What a sac holds when it's comfortably full.
pub fn capacity(size: SacSize) -> Int { size.radius * size.radius }

pub fn fluid_at_birth(size: SacSize) -> Int { capacity(size) * 3 / 5 }

// The lining follows Laplace's law, and squeezes harder the smaller the sac gets. That's why small
// sacs empty into big ones. The tissue pulls the other way, and stiffens when it's nearly full.
pub fn Sac.pressure(self, air: Int) -> Int {
  lining = tension(@drops) / max((air + @fluid).isqrt(), 50)
  tissue = @fullness(air).pow(2) / 2500 + @strain(air).pow(2) / 30
  lining + tissue
}

pub proof fn soap_never_raises_the_pressure(sac: Sac, more: Drops, air: Int) {
  require more >= sac.drops
  claim if sac.pressure(air) returns bare
      and Sac { ..sac, drops: more }.pressure(air) returns coated {
    coated <= bare
  }
}

// In thousandths of its capacity.
pub fn Sac.fullness(self, air: Int) -> Int { (air + @fluid) * 1000 / capacity(@size) }

fn Sac.strain(self, air: Int) -> Int { max(@fullness(air) - 900, 0) }

// How far the strain would raise the pressure with a thousand more air.
pub fn Sac.stiffness(self, air: Int) -> Int { @strain(air) * 1_000_000 / 15 / capacity(@size) }

// Air pushes the fluid out through the sac's wall, and it doesn't come back.
pub fn Sac.drain(edit self, air: Int) {
  @fluid = max(min(@fluid, fluid_at_birth(@size) - air * 3 / 2), 0)
}

pub fn Sac.is_open(self, air: Int) -> Bool { @fluid == 0 and air * 6 >= capacity(@size) }
