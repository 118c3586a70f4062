// The trace leaves its line, and is scribbled over the whole page.
import ./handwriting { Label }
import ./pencil { stroke, wobble }
import ./point { Point }

const end_of_trace = Point(596, 408)
const wail = "WAAAAH!"

// It zigzags leftward from the trace, wider each time, and then loops back across the page.
fn scribble(seed: Int) -> Text {
  var points: List<Point> = [end_of_trace]
  for i in 1..=60 {
    swell = min(F64(i) / 9.0, 1.0).powi(2)
    x = if i <= 28 { 600.0 - 20.0 * F64(i) } else { 40.0 + 21.0 * F64(i - 28) }
    swing = (if i % 2 == 0 { 1.0 } else { -1.0 }) * (310.0 + 110.0 * wobble(seed + i))
    sway = 70.0 * wobble(seed + i + 99)
    points.push(Point(x + sway * swell, end_of_trace.y + (swing - 180.0) * swell))
  }

  stroke(points + [Point(730, 120.0 + 80.0 * wobble(seed))])
}

pub view Cry() {
  <div class="cry" role="img" aria-label="A cry, scribbled across the whole page">
    <svg class="scribbles" viewBox="0 0 740 460" preserveAspectRatio="none">
      <path class="crayon" pathLength="1" d={scribble(300)}/>
      <path class="sunshine" pathLength="1" d={scribble(500)}/>
      <path class="lead" pathLength="1" d={scribble(700)}/>
    </svg>
    <svg viewBox="0 0 740 460">
      for i in 0..wail.size { <Letter index={i}/> }
    </svg>
  </div>
}

// Each letter is gone over again and again, never quite in the same place.
view Letter(index: Int) {
  live at = Point(98.0 + 94.0 * F64(index), 255.0 - 12.0 * F64(index) + 22.0 * wobble(index + 4))

  <g transform="translate({@at.svg()}) rotate({9.0 * wobble(index + 1) - 4.0})">
    <g class="letter" style.animation-delay="{500 + 130 * index}ms">
      for pass in 0..9 {
        seed = index * 50 + pass * 5
        slip = Point(wobble(seed), wobble(seed + 1)) * 4.0
        <g transform="translate({slip.svg()}) rotate({3.5 * wobble(seed + 2)})">
          <Label text={wail[index..index + 1]} scale={8.5 + 0.8 * wobble(seed + 3)}/>
        </g>
      }
    </g>
  </g>
}
