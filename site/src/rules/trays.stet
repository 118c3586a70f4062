// The trays of parts. Each is made from an arrangement that works, so there's no other kind.
import ./arrangement { Arrangement }
import ./plan { Plan, planned }
import ./tree { Tree }
import ./trial { works }

pub type Tray {
  pub readonly title: Text,
  pub readonly advice: Text,
  pub readonly answer: Arrangement,
  pub readonly drops_short: Int = 0,  // How many of the full tray's drops have gone.
}
  claim works(@answer)
  claim @drops_short >= 0

pub fn Tray.of(title: Str, advice: Str, answer: Arrangement) -> Tray? {
  claim (result is not none) == works(answer)

  if works(answer) { Tray { title, advice, answer } } else { none }
}

// This tray with one drop fewer. It's none unless `answer` shows that it can be done.
pub fn Tray.one_drop_short(self, answer: Arrangement) -> Tray? {
  claim (result is not none) == (answer.is_one_drop_short_of(@answer) and works(answer))
  claim if result is some(shorter) { shorter.is_next_after(self) and shorter.answer == answer }

  if not answer.is_one_drop_short_of(@answer) or not works(answer) { return none }
  Tray { ..self, answer, drops_short: @drops_short + 1 }
}

// It has the other's words, tree and parts, but for one drop, which it counts as gone.
pub spec fn Tray.is_next_after(self, other: Tray) -> Bool {
  (parts, others) = (@answer.parts(), other.answer.parts())
  (@title, @advice, @answer.tree) == (other.title, other.advice, other.answer.tree)
    and parts.filter(part => part != :drop) == others.filter(part => part != :drop)
    and parts.count(part => part == :drop) + 1 == others.count(part => part == :drop)
    and @drops_short == other.drops_short + 1
    and @drops_short > 0
}

pub fn Tray.is_short(self) -> Bool { @drops_short != 0 }

pub fn Tray.heading(self) -> Text {
  if @is_short() { "{@title}, {@drops_short.with_noun("drop", "drops")} short" } else { @title }
}

// What the player is given.
pub fn Tray.unpacked(self) -> Arrangement {
  claim result.tree == @answer.tree and result.parts() == @answer.parts()

  @answer.cleared()
}

// These are worked out when the page is built, so a lesson whose answer fails stops the build.
pub const lessons: List<Tray> = [
  lesson(
    "Two sacs",
    "The number in a sac is how hard it squeezes. Air runs from high to low. Soap brings it down.",
    :pair,
    Plan { small: "A", big: "B", drops: "A A" },
  ),
  lesson(
    "Three's a crowd",
    "Be too kind to one sac, and it turns thief itself. Spare soap can stay in the tray.",
    :three,
    Plan { small: "C", middling: "B", big: "A", drops: "B C C" },
  ),
  lesson(
    "The peg",
    "Not enough soap today. A pinched tube is slow to empty, and slow to fill.",
    :three,
    Plan { small: "A", big: "B C", drops: "A", pegs: "A" },
  ),
  lesson(
    "The straw",
    "No soap at all. A long tube shelters its sac. A wide one puts its sacs to work.",
    :four,
    Plan { middling: "B", big: "A C D", straws: "CD" },
  ),
  lesson("Twins", "Two small ones, and only one peg. But some tubes feed two sacs.", :four, Plan {
    small: "A B",
    middling: "C",
    big: "D",
    drops: "A B",
    pegs: "AB",
  }),
  lesson(
    "The long way round",
    "One of these branches is nearly as good as a peg.",
    :lopsided,
    Plan { small: "A", middling: "B", big: "C", drops: "A", straws: "BC" },
  ),
  lesson(
    "A branch to spare",
    "Five tips, four sacs. The bare one stays clipped shut.",
    :five,
    Plan { small: "D", middling: "C", big: "A B", drops: "D", pegs: "D", straws: "DE" },
  ),
  lesson(
    "Half a dozen",
    "Even out the numbers first. Then shelter whoever is still highest.",
    :six,
    Plan {
      small: "D E",
      middling: "B C",
      big: "A F",
      drops: "B C D E E",
      pegs: "C D",
      straws: "DE",
    },
  ),
  lesson("A pair of lungs", "Seven sacs. A real newborn opens millions, first go.", :seven, Plan {
    small: "A B",
    middling: "C D E",
    big: "F G",
    drops: "A B B C E",
    pegs: "AB B",
    straws: "EFG",
  }),
]

fn lesson(title: Str, advice: Str, tree: Tree, answer: Plan) -> Tray {
  Tray.of(title, advice, planned(tree, answer)) else panic("a lesson's answer doesn't work")
}
