// After the lessons, trays are dealt without end. A number gives everyone the same tray.
import random { Rng }
import ./arrangement { Arrangement, Part, arrange }
import ./sac { SacSize }
import ./trays { Tray, lessons }
import ./tree { Tree }
import ./trial { works }

const max_deals = 2000
const advice = "Straight from the drawer. No notes on this one, but it can be done."

pub type TrayNumber = Int where it >= 1

pub fn tray(number: TrayNumber) -> Tray {
  if number <= lessons.size { return lessons[number - 1] }
  var rng = random.new(number)
  for _ in 0..max_deals {
    if deal(edit rng) is some(dealt) { return dealt }
  }

  // With luck this bad, a lesson is still a tray that works.
  lessons[number % lessons.size]
}

// Throws parts at a tree, and keeps them if they work and make a puzzle.
fn deal(edit rng: Rng) -> Tray? {
  thrown = throw_parts(edit rng)
  if not works(thrown) { return none }
  answer = without_spares(thrown)
  if answer.parts().count(part => not part.is_sac()) < 3 { return none }
  Tray.of("Odds and ends", advice, answer)
}

fn throw_parts(edit rng: Rng) -> Arrangement {
  tree = [Tree.four, Tree.five, Tree.six, Tree.seven][rng.below(4)]
  sac_count = max(tree.tips().size - rng.below(2), 4)
  var parts = List.filled_by(sac_count, _ => Part.sac(SacSize.all[rng.below(3)]))
  parts += List.filled(rng.between(1, 5), Part.drop)
  parts += List.filled(rng.between(1, 2), Part.peg)
  parts += List.filled(rng.between(0, 1), Part.straw)

  var arrangement = Arrangement(tree, parts)
  var tips = tree.tips()
  rng.shuffle(edit tips)
  for index in 0..sac_count { arrangement.move(index, tips[index]) }
  for index in sac_count..parts.size {
    arrangement.move(index, rng.choice(arrangement.places_for(index)))
  }

  arrangement
}

// Leaves out each part that the arrangement works without.
fn without_spares(take answer: Arrangement) -> Arrangement {
  for index in reverse 0..answer.pieces.size {
    var leaner = copy answer
    leaner.move(index, none)
    if works(leaner) { answer = leaner }
  }

  arrange(answer.tree, answer.pieces.filter_map(piece => (piece.part, try piece.at)))
}
