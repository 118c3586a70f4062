// Which trays have ended in a cry. The browser keeps this between visits.
import json { Json }
import ./dealer { TrayNumber }
import ./trays { lessons }

pub data Progress { solved: List<Int> = [] }
pub Progress is Json

pub fn Progress.add(edit self, number: TrayNumber) {
  // No other tray gains a tick, or loses one.
  claim every tray: Int {
    @solved.has(tray) == (tray == number or (old @solved).has(tray))
  }

  if not @solved.has(number) { @solved.push(number) }
}

pub fn Progress.first_unsolved(self, from: TrayNumber) -> TrayNumber {
  var number = from
  while @solved.has(number) { number += 1 }
  number
}

// The first dealt tray that isn't solved. None past it can be turned to.
pub fn Progress.last_in_reach(self) -> TrayNumber { @first_unsolved(lessons.size + 1) }

// The tray that a visit opens on.
pub fn Progress.opening_tray(self, last_turned_to: TrayNumber?) -> TrayNumber {
  match last_turned_to {
    some(number) if not @solved.has(number) and number <= @last_in_reach() => number
    else => @first_unsolved(1)
  }
}

expect Progress { solved: [4, 1, 2] }.first_unsolved(1) == 3
expect Progress { solved: [4, 1, 2] }.first_unsolved(4) == 5
