// The tray, with a hollow for each kind of part that came in it.
import ../draw/handwriting { Hand }
import ../draw/parts { Drop, Peg, Straw }
import ../draw/sacs { Skin }
import ../fingers
import ../rules/arrangement { Arrangement, Part }
import ../rules/names { part_name }
import ./handles { Handle }

const kinds: List<Part> = [:sac(:small), :sac(:middling), :sac(:big), :drop, :peg, :straw]

table purpose(part: Part) -> Str {
  :sac(_) => "for a tip"
  :drop   => "softens"
  :peg    => "pinches"
  :straw  => "widens"
}

pub view Tray(arrangement: Arrangement) {
  <div class="tray" role="group" aria-label="The tray">
    for part in kinds.filter(kind => arrangement.parts().has(kind)) key part {
      count = arrangement.count(part, none)
      <Handle
        target={:hollow(part)}
        piece={arrangement.find(part, none)}
        class="hollow"
        class.used-up={count == 0}
        aria-label="Tray: {part_name(part)}"
        aria-description="{count} left"
      >
        <Heap part={part} count={max(count, 1)}/>
        <span class="words">
          <Hand text={part_name(part)}/>
          <small>
            <Hand text={if count == 0 { "none left" } else { purpose(part) }}/>
          </small>
        </span>
      </Handle>
    }
  </div>
}

// The part that's being dragged, which follows the pointer.
pub view Carried() {
  at = fingers.dragged_to else return
  piece = fingers.held_piece else return

  <div class="carried" style.left="{at.x}px" style.top="{at.y}px">
    <Heap part={piece.part} count={1}/>
  </div>
}

view Heap(part: Part, count: Int) {
  live spread = if part == :drop { min(18.0, 66.0 / F64(count)) } else { 38.0 / F64(count) }

  <svg viewBox="-42 -30 84 60" aria-hidden="true">
    for i in 0..count {
      offset = F64(i) - F64(count - 1) / 2.0
      <g transform="translate({offset * @spread} {F64(i % 2) * 4.0 - 1.0})">
        match part {
          :sac(size) => <Skin radius={F64(size.radius) / 22.0} seed={i + 3}/>
          :drop => <g transform="scale(1.15)"><Drop/></g>
          :peg => <g transform="rotate(70)"><Peg/></g>
          :straw => <g transform="rotate(-30)"><Straw/></g>
        }
      </g>
    }
  </svg>
}
