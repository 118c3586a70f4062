// Which of a tray's notes its margin shows, and which is marked. Both are given by index.
import ./leaf { Setback }

const room_for = 4

// The note whose try lasted longest. That isn't known while any note is still to be checked.
pub fn furthest(setbacks: [Setback]) -> Int? {
  claim (result is none) == (setbacks.size < 2 or any noted in setbacks { noted.steps is none })
  claim if result is some(best) {
    0 <= best < setbacks.size and every i, other in setbacks {
      // The earliest wins a tie.
      if i < best {
        length(other) < length(setbacks[best])
      } else {
        length(other) <= length(setbacks[best])
      }
    }
  }

  if setbacks.size < 2 { return none }
  var best = 0, most = try setbacks[0].steps
  for i, noted in setbacks {
    steps = try noted.steps
    if steps > most { (best, most) = (i, steps) }
  }

  best
}

spec fn length(setback: Setback) -> Int { setback.steps else 0 }

// The latest notes, oldest first. The furthest takes the first place if it's older than them all.
pub fn in_margin(setbacks: [Setback]) -> List<Int> {
  claim result.size == min(setbacks.size, 4)
  claim every i in 1..result.size { result[i - 1] < result[i] == setbacks.size - result.size + i }
  claim if furthest(setbacks) is some(best) { result.has(best) }
  claim if result.first() is some(oldest) {
    oldest == setbacks.size - result.size or oldest == furthest(setbacks)
  }

  from = max(setbacks.size - room_for, 0)
  var shown = List.filled_by(setbacks.size - from, i => from + i)
  if furthest(setbacks) is some(best) and best < from { shown[0] = best }
  shown
}
