// The buttons by which parts are moved. Those in the drawing are invisible, and lie over it.
import ../draw/anatomy
import ../draw/spots { spots }
import ../fingers { Target }
import ../rules/arrangement { Arrangement }
import ../rules/trial { Trial }

// A length in the drawing, in CSS's cqw. It's rounded, so that a frame moves fewer buttons.
fn cqw(length: F64) -> F64 { (length / anatomy.width * 1000.0).round() / 10.0 }

pub view Handles(arrangement: Arrangement, trial: Trial) {
  live all = spots(arrangement, trial)

  for spot in @all key (spot.kind, spot.place) {
    is_offered = fingers.is_offered(spot)
    if spot.kind == :tube and spot.piece is none and not is_offered { continue }
    <Handle
      target={:drawn(spot)}
      piece={spot.piece}
      class="spot"
      class.offered={is_offered and spot.kind != :soap}
      aria-label={spot.name}
      style.left="{cqw(spot.center.x)}cqw"
      style.top="{cqw(spot.center.y)}cqw"
      style.--radius="max(13px, {cqw(spot.radius + 8.0)}cqw)"
    >
      for i, core in spot.cores key i {
        <span
          class="core {spot.kind.name}"
          style.left="calc(50% + {cqw(core.at.x)}cqw)"
          style.top="calc(50% + {cqw(core.at.y)}cqw)"
          style.--radius="{cqw(core.radius)}cqw"
        ></span>
      }
    </Handle>
  }
}

pub view Handle(target: Target, piece: Int?, children: view(), ...button) {
  <button
    type="button"
    class="plain handle"
    class.filled={piece is not none}
    aria-pressed={piece is not none and piece == fingers.held}
    on.click={fingers.click(event, target, piece)}
    on.pointerdown={fingers.pointer_down(event, piece)}
    on.pointermove={fingers.pointer_move(event)}
    on.pointerup={fingers.pointer_up(event)}
    on.pointercancel={fingers.let_go()}
    ...
  >
    children()
  </button>
}
