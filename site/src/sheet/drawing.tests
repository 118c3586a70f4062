import test_tabs { BrowserTab, becomes_true, css, wait }
import ../rules/helpers { bare_pair, coated_pair, placed }
import ../rules/plan { Plan }
import ../rules/trays { lessons }
import ../testing/opening { open_draft }
import ../testing/playing { breathe_in, put }
import ../testing/reading { letters, pressure }

with test_tabs

test "breathing in sends air down every tube, and drains the fluid" {
  tab = open_draft(1, bare_pair)
  expect tab.count(css(".sac .fluid")) == 2 and tab.count(css(".current")) == 0
  tab.key_down("space")
  wait(3s)
  expect tab.count(css(".sac .fluid")) == 0 and tab.count(css(".sac .air")) == 2
  expect tab.count(css(".current.inward")) == 3 and tab.count(css(".stolen")) == 0
}

test "on the way out, the small sac shivers, and its air is drawn going to the lower number" {
  tab = open_draft(1, bare_pair)
  breathe_in(tab)
  expect tab.count(css(".shivering")) == 0
  expect becomes_true(5s, () => tab.count(css("[data-letter=B] .stealing")) == 1)
  wait(300ms)
  expect tab.count(css("[data-letter=A] .shivering")) == 1
  expect tab.count(css("[data-tube=A]:not(.inward)")) == 1
  expect tab.count(css("[data-tube=B].inward.stolen")) == 1

  // An arrow's x runs along its tube, toward the sac.
  expect tab.attribute(css("[data-tube=A] .arrow"), "d") == "M11-7L-11 0 11 7 7 0Z"
  expect tab.attribute(css("[data-tube=B] .arrow"), "d") == "M-11-7L11 0-11 7-7 0Z"
  expect (pressure(tab, "A") else 0) > (pressure(tab, "B") else 999)
}

// The small sac is on a straw, so its pressure falls a long way in one step.
test "as a breath turns, air is still drawn going from the higher number to the lower" {
  tab = open_draft(6, placed(6, Plan { small: "C", middling: "A", big: "B", straws: "C" }))
  breathe_in(tab)
  expect drawn_arrow(tab, "C") == :outward and drawn_arrow(tab, "B") == :stolen
  expect (pressure(tab, "C") else 0) > (pressure(tab, "B") else 999)
}

// The last lesson's tubes, each named for the sacs that it feeds.
const seven_tubes: List<Text> = [
  "A, B, C, D, E, F and G",
  "A, B, C and D",
  "A and B",
  "C and D",
  "E, F and G",
  "E and F",
  "A",
  "B",
  "C",
  "D",
  "E",
  "F",
  "G",
]

type Arrow = still | inward | stolen | outward
data Picture { arrows: List<Arrow>, pressures: List<Int?>, thieves: List<Text> }

fn drawn_arrow(tab: BrowserTab, tube: Str) -> Arrow {
  current = "[data-tube='{tube}']"
  if tab.count(css(current)) == 0 { return :still }
  if tab.attribute(css("{current} .arrow"), "d") == "M11-7L-11 0 11 7 7 0Z" { return :outward }
  if tab.count(css("{current}.stolen")) == 1 { :stolen } else { :inward }
}

fn drawn_picture(tab: BrowserTab) -> Picture {
  Picture {
    arrows: seven_tubes.map(tube => drawn_arrow(tab, tube)),
    pressures: letters.map(letter => pressure(tab, letter)),
    thieves: letters.filter(letter => tab.count(css("[data-letter={letter}] .accusation")) == 1),
  }
}

// What a step of the first breath should look like. It goes by the change in each sac's air, and
// not by the flows that the drawing adds up.
fn due_picture(before: Trial, after: Trial) -> Picture {
  arrows = seven_tubes.map(tube => {
    var gain = 0
    for i, letter in letters {
      if tube.contains(letter) { gain += after.lungs.air[i] - before.lungs.air[i] }
    }

    if gain.abs() < 40 { return Arrow.still }
    if gain < 0 { Arrow.outward } else if after.step > 110 { Arrow.stolen } else { Arrow.inward }
  })

  Picture {
    thieves: letters.filter(
      letter => arrows[seven_tubes.find(letter) else panic("no tube")] == :stolen
    ),
    pressures: List.filled_by(7, i => (F64(after.lungs.pressure(i)) / 100.0).round().to_int()),
    arrows,
  }
}

test "with seven sacs, each arrow shows what all the sacs beyond it gained or lost" {
  set_time_limit(120s)
  var trial = Trial(lessons[8].answer)
  var due: List<Picture> = [due_picture(trial, trial)]
  for step in 0..250 {
    before = copy trial
    trial.advance(step < 110)
    due.push(due_picture(before, trial))
  }

  tab = open_draft(9, lessons[8].answer)
  tab.key_down("space")
  var traced = 0, seen = List<Picture>()
  while traced < 250 {
    wait(200ms)

    // The trace has a point for every fifth step, so it tells which five the page may be showing.
    traced = 5 * (tab.attribute(css(".trace .line"), "d") else "").bytes.count(c => c == 'L')
    drawn = drawn_picture(tab)
    expect due[traced..min(traced + 5, due.size)].has(drawn)
    seen.push(drawn)
    if traced == 110 { tab.key_up("space") }
  }

  // At some point a sac swelled while the windpipe breathed out, so the arrows had to differ.
  expect seen.any(picture => picture.arrows[0] == :outward and not picture.thieves.is_empty())
}

// Beads move toward the sacs as their offset falls.
fn bead_offset(tab: BrowserTab, tube: Str) -> Int {
  offset = tab.attribute(css("[data-tube='{tube}'] .beads"), "stroke-dashoffset") else ""
  offset.to_int() else panic("the offset isn't a number")
}

test "the beads run the way of the arrows, when the first sac swells and the windpipe breathes out" {
  tab = open_draft(1, bare_pair)
  put(tab, "Tip A: small sac", "Tip B: big sac")
  breathe_in(tab)
  expect becomes_true(5s, () => tab.count(css("[data-letter=A] .stealing")) == 1)
  tubes: List<Text> = ["A", "B", "A and B"]
  before = tubes.map(tube => bead_offset(tab, tube))
  wait(300ms)
  after = tubes.map(tube => bead_offset(tab, tube))
  expect tubes.map(tube => drawn_arrow(tab, tube)) == [:stolen, :outward, :outward]
  expect after[0] < before[0] and after[1] > before[1] and after[2] > before[2]
}

// The windpipe runs straight down, and its branches go down to the left and down to the right.
test "an arrow is turned to lie along its tube" {
  tab = open_draft(1, bare_pair)
  tab.key_down("space")
  wait(3s)
  for (tube, degrees) in [("A and B", 90.0), ("A", 135.0), ("B", 45.0)] {
    expect transform(tab, "[data-tube='{tube}'] .arrow", "rotate").is_near(degrees, 10.0)
  }
}

fn transform(tab: BrowserTab, selector: Str, name: Str) -> F64 {
  all = tab.attribute(css(selector), "transform") else ""
  (_, some(rest)) = all.cut_text("{name}(") else panic("it has no such transform")
  rest.cut(')').0.to_float() else panic("its transform isn't a number")
}

fn scale_of(tab: BrowserTab, selector: Str) -> F64 { transform(tab, selector, "scale") }

// The coated sac goes from 60% full of fluid to 146% full of air, and 100% is 42 units in radius.
test "a sac is drawn as large as what it holds, and the wash spreads from nothing" {
  tab = open_draft(1, coated_pair)
  (sac, blot) = ("[data-letter=A] .body > g", ".wash > g:first-child")
  expect scale_of(tab, sac) == 32.5 and scale_of(tab, blot) == 0.0
  tab.key_down("space")
  wait(3s)
  expect 50.7 <= scale_of(tab, sac) <= 50.9 and scale_of(tab, blot) > 1.0
}
