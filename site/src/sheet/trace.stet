// The pencil trace along the bottom. It barely stirs with each breath, until the cry.
import ../draw/handwriting { Hand, Label }
import ../draw/point { Point }
import ../rules/notes
import ../rules/sac { capacity }
import ../rules/trial { Trial, breaths, last_tick, ticks_per_breath }

const baseline = 46.0
const height_when_full = 18.0

fn x_at(tick: Int) -> F64 { 10.0 + 690.0 * F64(tick) / F64(last_tick) }

fn line(trial: Trial) -> Text {
  full = F64(trial.lungs.sacs.sum(sac => capacity(sac.size)))
  var path = "M{Point(x_at(0), baseline).svg()}"
  for tick in 5..=trial.tick by 5 {
    rise = height_when_full * F64(trial.trace[tick - 1]) / full
    path.add("L{Point(x_at(tick), baseline - rise).svg()}")
  }

  path
}

pub view Trace(trial: Trial?) {
  <div class="trace">
    <svg
      viewBox="0 0 720 76"
      role="img"
      aria-label="{trial?.breaths_held() else 0} of {breaths} breaths held"
    >
      <path class="flat" d="M-14 {baseline}q180 1.5 360 0t354 0"/>
      for breath in 1..=breaths {
        <g transform="translate({x_at(breath * ticks_per_breath)} {baseline})">
          <path class="flat" d="M0-5V6"/>
          <g transform="translate(0 18)"><Label text="{breath}"/></g>
          if (trial?.breaths_held() else 0) >= breath { <path class="held" d="M9 17l4 6 9-15"/> }
        </g>
      }
      if trial is some(begun) { <path class="line" d={line(begun)}/> }
    </svg>
    <p class="ledger"><Hand text={notes.ledger(trial)}/></p>
  </div>
}
