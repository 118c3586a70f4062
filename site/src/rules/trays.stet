// The trays of parts. Each is made from an arrangement that works, so there's no other kind.
import ./arrangement { Arrangement, Part, arrange }
import ./tree { Tree }
import ./trial { works }

pub type Tray {
  pub readonly title: Text,
  pub readonly advice: Text,
  pub readonly answer: Arrangement,
  pub readonly drops_short: Int = 0,  // How many of the full tray's drops have gone.
}
  claim works(@answer)
  claim @drops_short >= 0

pub fn Tray.of(title: Str, advice: Str, answer: Arrangement) -> Tray? {
  claim (result is not none) == works(answer)

  if works(answer) { Tray { title, advice, answer } } else { none }
}

// This tray with one drop fewer. It's none unless `answer` shows that it can be done.
pub fn Tray.one_drop_short(self, answer: Arrangement) -> Tray? {
  claim (result is not none) == (answer.is_one_drop_short_of(@answer) and works(answer))
  claim if result is some(shorter) { shorter.is_next_after(self) and shorter.answer == answer }

  if not answer.is_one_drop_short_of(@answer) or not works(answer) { return none }
  Tray { ..self, answer, drops_short: @drops_short + 1 }
}

// It has the other's words, tree and parts, but for one drop, which it counts as gone.
pub spec fn Tray.is_next_after(self, other: Tray) -> Bool {
  (parts, others) = (@answer.parts(), other.answer.parts())
  (@title, @advice, @answer.tree) == (other.title, other.advice, other.answer.tree)
    and parts.filter(part => part != :drop) == others.filter(part => part != :drop)
    and parts.count(part => part == :drop) + 1 == others.count(part => part == :drop)
    and @drops_short == other.drops_short + 1
    and @drops_short > 0
}

pub fn Tray.is_short(self) -> Bool { @drops_short != 0 }

pub fn Tray.heading(self) -> Text {
  if @is_short() { "{@title}, {@drops_short.with_noun("drop", "drops")} short" } else { @title }
}

// What the player is given.
pub fn Tray.unpacked(self) -> Arrangement {
  claim result.tree == @answer.tree and result.parts() == @answer.parts()

  @answer.cleared()
}

// These are worked out when the page is built, so a lesson whose answer fails stops the build.
pub const lessons: List<Tray> = [
  lesson(
    "Two sacs",
    "The number in a sac is how hard it squeezes. Air runs from high to low. Soap brings it down.",
    Answer { tree: :pair, small: [2], big: [3], drops: [2, 2] },
  ),
  lesson(
    "Three's a crowd",
    "Be too kind to one sac, and it turns thief itself. Spare soap can stay in the tray.",
    Answer { tree: :three, small: [5], middling: [4], big: [2], drops: [4, 5, 5] },
  ),
  lesson(
    "The peg",
    "Not enough soap today. A pinched tube is slow to empty, and slow to fill.",
    Answer { tree: :three, small: [2], big: [4, 5], drops: [2], pegs: [2] },
  ),
  lesson(
    "The straw",
    "No soap at all. A long tube shelters its sac. A wide one puts its sacs to work.",
    Answer { tree: :four, middling: [4], big: [3, 6, 7], straws: [5] },
  ),
  lesson("Twins", "Two small ones, and only one peg. But some tubes feed two sacs.", Answer {
    tree: :four,
    small: [3, 4],
    middling: [6],
    big: [7],
    drops: [3, 4],
    pegs: [2],
  }),
  lesson("The long way round", "One of these branches is nearly as good as a peg.", Answer {
    tree: :lopsided,
    small: [2],
    middling: [4],
    big: [5],
    drops: [2],
    straws: [3],
  }),
  lesson("A branch to spare", "Five tips, four sacs. The bare one stays clipped shut.", Answer {
    tree: :five,
    small: [8],
    middling: [6],
    big: [3, 5],
    drops: [8],
    pegs: [8],
    straws: [7],
  }),
  lesson(
    "Half a dozen",
    "Even out the numbers first. Then shelter whoever is still highest.",
    Answer {
      tree: :six,
      small: [9, 10],
      middling: [5, 6],
      big: [3, 11],
      drops: [5, 6, 9, 10, 10],
      pegs: [6, 9],
      straws: [8],
    },
  ),
  lesson("A pair of lungs", "Seven sacs. A real newborn opens millions, first go.", Answer {
    tree: :seven,
    small: [4, 5],
    middling: [7, 8, 11],
    big: [12, 13],
    drops: [4, 5, 5, 7, 11],
    pegs: [3, 5],
    straws: [9],
  }),
]

// The tubes that each kind of part goes on.
data Answer {
  tree: Tree,
  small: List<Int> = [],
  middling: List<Int> = [],
  big: List<Int> = [],
  drops: List<Int> = [],
  pegs: List<Int> = [],
  straws: List<Int> = [],
}

fn lesson(title: Str, advice: Str, answer: Answer) -> Tray {
  places = put(:sac(:small), answer.small)
    + put(:sac(:middling), answer.middling)
    + put(:sac(:big), answer.big)
    + put(:drop, answer.drops)
    + put(:peg, answer.pegs)
    + put(:straw, answer.straws)
  Tray.of(title, advice, arrange(answer.tree, places)) else panic("a lesson's answer doesn't work")
}

fn put(part: Part, tubes: [Int]) -> List<(Part, Int)> { tubes.map(tube => (part, tube)) }
