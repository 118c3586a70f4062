// The buttons by which parts are moved. Those in the drawing are invisible, and lie over it.
import ../draw/anatomy
import ../draw/spots { spots }
import ../fingers { Target }
import ../rules/arrangement { Arrangement }

pub view Handles(arrangement: Arrangement) {
  live all = spots(arrangement)

  for spot in @all key (spot.kind, spot.place) {
    is_offered = fingers.is_offered(spot)
    if spot.kind == :tube and spot.piece is none and not is_offered { continue }
    <Handle
      target={:drawn(spot)}
      piece={spot.piece}
      class="spot"
      class.offered={is_offered and spot.kind != :soap}
      aria-label={spot.name}
      style.left="{spot.center.x / anatomy.width * 100.0}%"
      style.top="{spot.center.y / anatomy.height * 100.0}%"
      style.width="{(spot.radius + 8.0) / anatomy.width * 200.0}%"
    ></Handle>
  }
}

pub view Handle(target: Target, piece: Int?, children: view(), ...button) {
  <button
    type="button"
    class="plain handle"
    class.filled={piece is not none}
    aria-pressed={piece is not none and piece == fingers.held}
    on.click={fingers.click(event, target, piece)}
    on.pointerdown={fingers.pointer_down(event, piece)}
    on.pointermove={fingers.pointer_move(event)}
    on.pointerup={fingers.pointer_up(event)}
    on.pointercancel={fingers.let_go()}
    ...
  >
    children()
  </button>
}
