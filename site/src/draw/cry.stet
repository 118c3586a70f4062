// The trace leaves its line, and is scribbled over the whole page.
import ./handwriting { Label }
import ./pencil { stroke, wobble }
import ./point { Point }

const end_of_trace = Point(600, 418)
const wail = "WAAAAH!"

// It zigzags leftward from the trace, wider each time, and then loops back across the page.
fn scribble(seed: Int) -> Text {
  var points: List<Point> = [end_of_trace]
  for i in 1..=60 {
    swell = min(F64(i) / 9.0, 1.0).powi(2)
    x = if i <= 28 { 600.0 - 20.0 * F64(i) } else { 40.0 + 21.0 * F64(i - 28) }
    swing = (if i % 2 == 0 { 1.0 } else { -1.0 }) * (310.0 + 110.0 * wobble(seed + i))
    sway = 70.0 * wobble(seed + i + 99)
    points.push(Point(x + sway * swell, end_of_trace.y + (swing - 195.0) * swell))
  }

  stroke(points + [Point(730, 120.0 + 80.0 * wobble(seed))])
}

pub view Cry() {
  <div class="cry" role="img" aria-label="A cry, scribbled across the whole page">
    <svg class="scribbles" viewBox="0 0 740 460" preserveAspectRatio="none">
      <path class="crayon" pathLength="1" d={scribble(300)}/>
      <path class="red" pathLength="1" d={scribble(500)}/>
      <path class="lead" pathLength="1" d={scribble(700)}/>
    </svg>
    <svg viewBox="0 0 740 460">
      for i in 0..wail.size {
        <g transform="translate({100 + 94 * i} {250.0 - 9.0 * F64(i) + 14.0 * wobble(i + 4)}) rotate({9.0 * wobble(i + 1) - 4.0})">
          <g class="letter" style.animation-delay="{500 + 130 * i}ms">
            <g class="halo"><Label text={wail[i..i + 1]} scale={9.0}/></g>
            <Label text={wail[i..i + 1]} scale={9.0}/>
          </g>
        </g>
      }
    </svg>
  </div>
}
