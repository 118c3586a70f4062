// The pencil trace along the bottom, and the ledger under it.
import ../desk/desk
import ../draw/handwriting { Hand, Label }
import ../draw/point { Point }
import ../rules/arrangement { Arrangement }
import ../rules/sac { capacity }
import ../rules/trial { Trial, breaths, last_step, play_out, steps_per_breath }
import ../rules/wording

const width = 720.0
const baseline = 46.0
const height_when_full = 18.0
const steps_per_page = 25

// `span` is the step at the right end.
fn x_at(step: Int, span: Int) -> F64 { 10.0 + 690.0 * F64(step) / F64(span) }

fn line(trial: Trial, span: Int, stride: Int) -> Text {
  full = F64(trial.lungs.sacs.sum(sac => capacity(sac.size)))
  var path = "M{Point(x_at(0, span), baseline).svg()}"
  for step in stride..=trial.step by stride {
    rise = height_when_full * F64(trial.trace[step - 1]) / full
    path.add("L{Point(x_at(step, span), baseline - rise).svg()}")
  }

  path
}

// It barely stirs with each breath, until the cry.
pub view Trace(trial: Trial?) {
  <div class="trace">
    <Graph trial={trial} span={last_step} stride={5}/>
    <Ledger trial={trial}/>
  </div>
}

// A look back's whole try, stretched to fill the trace, with a slider at the step that's looked at.
pub view LookBackTrace(arrangement: Arrangement, looked_at: Trial) {
  live whole = play_out(arrangement)

  <div class="trace">
    <Graph trial={@whole} span={@whole.step} stride={1}/>
    <Slider step={looked_at.step} last={@whole.step}/>
    <Ledger trial={looked_at}/>
  </div>
}

// Its line has a point every `stride` steps.
view Graph(trial: read Trial?, span: Int, stride: Int) {
  live held = trial?.breaths_held() else 0

  <svg viewBox="0 0 {width} 76" role="img" aria-label="{@held} of {breaths} breaths held">
    <path class="flat" d="M-14 {baseline}q180 1.5 360 0t354 0"/>
    for breath in 1..=span / steps_per_breath {
      <g transform="translate({x_at(breath * steps_per_breath, span)} {baseline})">
        <path class="flat" d="M0-5V6"/>
        <g transform="translate(0 18)"><Label text="{breath}"/></g>
        if @held >= breath { <path class="held" d="M9 17l4 6 9-15"/> }
      </g>
    }
    if trial is some(begun) { <path class="line" d={line(begun, span, stride)}/> }
  </svg>
}

view Ledger(trial: read Trial?) {
  <p class="ledger"><Hand text={wording.ledger(trial)}/></p>
}

// The browser's own slider lies unseen over the trace, and a pencilled knob follows it.
view Slider(step: Int, last: Int) {
  fn key_down(event: KeyEvent) {
    // The browser's own Page Up would go a tenth of the way.
    match event.key {
      "PageUp" => desk.look_at_step(step + steps_per_page)
      "PageDown" => desk.look_at_step(step - steps_per_page)
      else => return
    }

    event.prevent_default()
  }

  <div
    class="slider"
    style.left="{x_at(1, last) / width * 100.0}%"
    style.right="{100.0 - x_at(last, last) / width * 100.0}%"
  >
    <input
      type="range"
      id="step"
      aria-label="Step"
      min="1"
      max={last}
      value={step}
      on.input={desk.look_at_step(value)}
      on.keydown={key_down(event)}
    />
    <span class="knob" style.left="{F64(step - 1) / F64(last - 1) * 100.0}%"></span>
  </div>
}
