// Each sac's air through a whole try, as a percentage of full. The sacs fill and empty almost
// together, so each has a strip of its own, where no other's line can cover it.
import ../rules/arrangement { Arrangement }
import ../rules/sac { capacity }
import ../rules/trial { Trial }
import ./handwriting { Hand }

data Line { key letter: Text, percents: List<F64> = [] }

// A try keeps only the total of its sacs' air at each step, so it's played again for each sac's.
fn lines(arrangement: Arrangement) -> List<Line> {
  var trial = Trial(arrangement)
  var found = trial.lungs.sacs.map(sac => Line { letter: arrangement.tree.letters(sac.tip) })
  while trial.verdict == :undecided {
    trial.take_step()
    for i, sac in trial.lungs.sacs {
      found[i].percents.push(100.0 * F64(trial.lungs.air[i]) / F64(capacity(sac.size)))
    }
  }

  found
}

// In a strip, x is the step and y is minus the percentage.
fn path(line: Line) -> Text {
  var drawn = "M0 0"
  for i, percent in line.percents { drawn.add("L{i + 1}-{percent.to_fixed(1)}") }
  drawn
}

pub view Chart(arrangement: Arrangement, step: Int) {
  live all = lines(arrangement)
  live top = (@all.flat_map(line => line.percents) + [100.0]).max() else panic("it isn't empty")

  <figure class="chart" role="img" aria-label="Each sac's air through the whole try">
    for line in @all { <Strip line={line} top={@top} step={step}/> }
    <figcaption>
      <span class="full"><Hand text="full"/></span>
      <span class="sixth"><Hand text="a sixth"/></span>
    </figcaption>
  </figure>
}

// `top` is the percentage at its top edge.
view Strip(line: Line, top: F64, step: Int) {
  live last = line.percents.size
  live drawn = path(line)

  <div class="strip" data-sac={line.letter}>
    <Hand text={line.letter}/>
    <svg viewBox="0 {-top} {@last} {top}" preserveAspectRatio="none">
      <path class="wash" d="{@drawn}V0Z"/>
      <path class="full" d="M0-100H{@last}"/>
      <path class="sixth" d="M0-{(100.0 / 6.0).to_fixed(1)}H{@last}"/>
      <path class="air" d={@drawn}/>
      <path class="now" d="M{step} 0V{-top}"/>
    </svg>
  </div>
}
