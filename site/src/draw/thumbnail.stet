// A tiny sketch of a failed try, so that it needn't be made twice.
import ../rules/notes { Note }
import ./anatomy

pub view Thumbnail(note: Note) {
  live arrangement = note.arrangement

  <svg viewBox="0 0 {anatomy.width} {anatomy.height}" aria-hidden="true">
    for tube in anatomy.tubes(@arrangement.tree) {
      <path d={tube.middle_line()}/>
      match @arrangement.fitting_at(tube.id) {
        some(:peg) => <path class="pinch" d="M0-34V34" transform={tube.placement(0.5)}/>
        some(:straw) => <path class="widening" d="M-16 0H16" transform={tube.placement(0.5)}/>
        else => {}
      }
      size = @arrangement.sac_at(tube.id) else continue
      (radius, drops) = (F64(size.radius) / 7.0, @arrangement.drops_at(tube.id))
      <g transform="translate({tube.sac_center(radius).svg()})">
        <circle class={if tube.id == note.tip { "lost" } else { "kept" }} r={radius}/>
        for drop in 0..drops {
          <circle class="dot" cx={drop * 44 - (drops - 1) * 22} cy={-radius} r="22"/>
        }
      </g>
    }
  </svg>
}
