# The First Breath

This is a puzzle in a pencilled notebook. You build a newborn's lungs from air sacs that steal from
one another, and try to keep every sac open for three breaths. Nine trays of parts teach the game,
and after those, more are dealt without end. The sacs follow Laplace's law, but the numbers are
tuned for play, so it isn't a medical model.

The page is HTML and SVG, written in Stet. Stet's pages are experimental, and this one has only been
tried in Chromium. It isn't made for a short window, such as a phone held sideways, or for forced
colors.

## Run it, and win the first tray

You need Stet, and Node 22.15 or later. Run this in the project's folder:

    stet run --watch

1. Open http://127.0.0.1:8080. A first visit begins on tray 1, "Two sacs".
2. Drag the small sac from the tray to tip A, and the big sac to tip B. They show 30 and 17, which
   is how hard each one squeezes. As they stand, A would empty itself into B.
3. Drag both drops of soap to A, one after the other. Its number falls to 17.
4. Hold Space until the page says "Full", and let go. When it says "Hold again", take a second
   breath in the same way, and then a third.
5. The baby cries across the page, and the tray is ticked. "Next tray" leads on.

## What is proved, and what is only tested

It's proved that air goes from higher pressure to lower and none goes missing, that every tray can
be won, and that a try cries just when every sac stays open. It's also proved that only a cry ticks
a tray, that a failed try leaves every part where it was, and that a look back shows just what
happened. The proofs take it that nothing panics, which is only tested.

Nothing that's drawn or worded is proved, and nor is what a click, a drag or a key does. Tests play
the page by mouse, finger and keys, at a desktop's size and a phone's, and read back what it shows
and saves. Below, each rule that's proved is marked. The rest are only tested, unless they say
otherwise.

    stet prove
    stet test --scripts

Many of the page tests need Chromium. The offline test, test/offline.mjs, plays the built page with
its connection cut, and is skipped if Chromium isn't on the PATH or named by CHROME_PATH.

## The rules

### Trays

- **Proved:** every tray has an answer that works, and the player has the same tree and parts as
  that answer. From the start, the player's moves can put it together, and breathing then ends in a
  cry. This holds because no tray is made without playing its answer through three breaths: a
  lesson's as the page is built, a dealt tray's as it's dealt, and a short tray's before it's
  offered.
- A number always deals the same tray, which is a new one and not a lesson.
- On a dealt tray, "Earlier tray" and "Later tray" lead between tray 10 and the first dealt tray
  that isn't solved.

### Moving parts

- A sac goes on a tip, and its number is how hard it squeezes. Small sacs squeeze hardest. Soap
  lowers a sac's number, a peg pinches a tube, and a straw widens one. A long tube is slower than a
  short one. Only the sacs have to be used.
- To put a part on, drag it, or click it and then its place, or use Tab and Enter. To take it off,
  drag it away, or click it and then its own hollow in the tray. A click on any other hollow moves
  nothing, and picks up that kind if there's one left.
- A press on a drawn drop takes a drop, and one on a sac's middle takes the sac, even during a try,
  a crossing out or a cry. While a page is turning, a press goes to the page beneath it.
- **Proved:** a part goes where it's put if there's room for it, and otherwise nothing changes. A
  sac takes its drops along, whatever is in the way changes places with it, and nothing else moves.
  A tip has at most one sac, a tube one peg or straw, and a sac three drops. No drop is on a bare
  tip.

### Breathing

- Hold Space, or the drawn key, until the lungs are full, and let go. Enter on the drawn key takes a
  whole breath. The key is let go if the window loses the focus, and Space that's held while the
  page turns starts no breath.
- A breath is 250 steps, 110 in and 140 out. Each is pushed out harder than the last.
- **Proved:** a try can begin just when no sac is in the tray and no look back is open. It has just
  the sacs and drops that were clipped on, and each tube is pinched or widened by just the part
  that's on it.
- **Proved:** a try ends the same way however the key is timed. It waits only for the key to be held
  on the way in, or let go when full, so a breath that's let go too soon just waits.
- **Proved:** a sac is open when it has drained and is at least a sixth full, and it never gets wet
  again. A try fails on step 110 if a sac is still wet. On any breath, it fails on the step that a
  drained sac closes, with no chance to reopen. It's lost over nothing else, and otherwise it ends
  in a cry just as the third breath ends.
- Escape, or picking up a part, rubs out a try. A failed try is crossed out and the page turns,
  while the baby sleeps on.
- **Proved:** however a try ends, it leaves the same tray, with every part where it was.

### Air

- **Proved:** on each step, whatever passes between two sacs leaves the one that began the step with
  the higher pressure. Those are the pressures that are kept for the drawing. Added up along the
  tubes, as the arrows show them, the flows never lead from a sac to one with a higher pressure,
  though they may join two that are exactly equal. Soap never raises a sac's pressure.
- **Proved:** a sac's air changes only by its flows to and from the others and the room. The sacs
  and the room always add up to the same amount, and none holds less than nothing.
- **Proved:** the air breathed in and the air breathed out are each counted as they pass, and differ
  by just what the sacs hold. The ledger's three figures balance, and each is within 1 ml of the
  truth.
- The rest of the formula for pressure is only tested. So are whether any air flows and how much,
  which sacs lie past each tube, and how the tubes add up to ways between the sacs.

### Notes and blame

- **Proved:** a failed try adds one note, and no other try adds any. The note is about a sac that
  isn't open, and the breath that the try ended in. That sac is found never to have drained just if
  it still has fluid.
- If several sacs fail on one step, the note is about the earliest letter. That sac is ringed, with
  its number beside it, and only the sac that the note blames, if any, is marked "thief!". On a
  narrow screen, the note is under the drawing until the page turns.
- The blame goes by each sac's share of the air that the closing sac lost on its last step,
  following the arrows. Air that meets at a fork mixes evenly, and leaves by each tube in proportion
  to what that tube carries, so air from the windpipe or a third sac adds nothing to a share. A flow
  that's too faint to be drawn counts too, and shares are rounded down to a billionth at each fork.
- **Proved:** given those shares, the sac that took the most is blamed, and the earlier letter wins
  a tie. If no sac took at least a tenth, the windpipe is blamed. A blamed sac gained air on the
  last step while the closed one lost some, and its pressure was no higher.
- It's only tested that a blamed sac's pressure is strictly lower, that air is going up the windpipe
  when a note says so, and that the note gives the cause that was found.
- **Proved:** the margin shows the latest four notes. Once there are two, the try that lasted the
  most steps is the "furthest", and the earliest wins a tie. If it's older than those four, it takes
  the place of the oldest.
- After two failures you can ask for a nudge, which says what it moved, and what had to make way.

### Looking back

- Click or tap a note, or press Enter on it, to look back at that try. That empties the hand, and
  doesn't turn the page. A look back has no timer, and "Earlier try" and "Later try" go through all
  of the tray's notes. While it's open, no part can be moved, no nudge is offered, and Space starts
  nothing.
- The try is stretched to fill the trace, which becomes a slider, and takes the focus whenever a try
  is opened. Drag it, or use Right and Left for one step, Page Up and Page Down for 25, and Home and
  End.
- **Proved:** a look back opens at the last step, and never passes either end. At each step it has
  the very try that a live one would, however the key was timed or the step was reached. That try is
  lost on the last step and on no other.
- The drawing and the ledger are as they were just after that step, so the crossing and the ring are
  on the last step alone. A chart, in the tray's place, draws each sac's air through the whole try,
  in a strip of its own.
- A line gives each sac as "wet", as "closed", or by its air as a percentage of full, rounded down.
  Which of those a sac is, and its percentage, are **proved**.
- **Proved:** opening a look back ends any try as Escape does, and there's no try while it's open.
  Apart from that, it changes no note, and only "Start from this" moves any part, to just where that
  try had it.
- "Start from this" is saved as any move is. "Back", Escape, another tray or a reload leaves your
  arrangement as it was.

### Less soap

- A cry offers "Less soap" when the page knows an answer for the same tray with one drop fewer. The
  button turns to that short tray, with everything back in the tray, and the title says how many
  drops have gone.
- **Proved:** the short tray has the same tree, advice and parts as the one that's open, but for one
  drop, used or not, and counts one more as gone. Taking a spare drop from the tray moves nothing on
  the tree. That an arrangement ends the same way on both trays is only tested.
- A short tray has a margin of its own. Notes, looking back and nudges work as on any tray, its cry
  can offer "Less soap" again, and "Next tray" goes where it would from the full tray. "All the
  soap", or the tray's own tab, ends any try or look back, and turns back to the full tray as it was
  won, with its own notes. Leaving a short tray in any way forgets it.
- Of the lessons, tray 2 can lose one drop, and trays 7, 8 and 9 can lose them all. The others can't
  be won with less.
- The offer always comes after a win that leaves a drop in the tray, and on any lesson or short
  lesson that can lose one, even if the connection has dropped since the page loaded.
- Other answers are searched for in a worker while the try is breathed. That can need the
  connection, since the worker's script is fetched when a try begins. The search plays up to 3,000
  arrangements, so on a large dealt tray it can miss an answer.
- The search is stopped five seconds after the cry, so the button is there by then or not at all.
  That's only checked by hand, since a page test's worker answers at once.

### What the browser remembers

- It remembers which trays are solved, and each tray's arrangement and margin. A note is saved as
  soon as its try is crossed out. If two windows change one tray, the later move's arrangement is
  kept, and the later failure's margin.
- A visit opens on the tray that was last turned to. If there's none, or it's solved, or no tab
  leads to it, the visit opens on the first that isn't solved.
- **Proved:** the one function that ticks a tray is only called with a try that ended in a cry, and
  no other storage slot has the ticks' name. Adding a tick changes no other. The functions that tick
  a tray, and that save an arrangement or a margin, are never called with a short tray. What's
  proved of calls rests on Stet's experimental model of a page.
- All else that's saved goes through shelf.stet, and the compiler checks that this file can't reach
  the code that holds the ticks (package.stet). It's only tested that the shelf doesn't go round its
  slots and write to them directly, that the right tray is ticked, and that nothing read back shows
  a false tick.
- **Proved:** checking a saved note keeps it just if its arrangement fails, makes it say what that
  try's note would say now, and changes no other note.
- A note that can't be read, or whose arrangement doesn't fail, is left out, and the rest are
  counted as if that try had never been made. Every saved note is checked, by playing its try again.
  A tray opens once its newest twelve sound notes are found, and older ones are checked just
  afterward. Until then no note is marked "furthest", and the numbers may still count a damaged one.

## The code

The code is in site/src, with each file's tests beside it. `stet prove` keeps the proofs that took a
long search in proofs/found.

| Where | What |
|-|-|
| rules/ | Sacs, air, arrangements, tries and trays, in whole numbers, with no vars or views |
| rules/leaf.stet | One page of the notebook: its tray, its arrangement, and any try or look back |
| rules/notes.stet, blame.stet, wording.stet | The notes, what they blame, and the page's words |
| rules/plan.stet | How answers and tests write an arrangement, by the page's letters |
| rules/walkthrough.stet | A player who solves any tray, for the proof that it can be done |
| desk/ | The open page, the key, the clock, the ticks and the offer of less soap |
| fingers.stet | The part that's in the hand |
| shelf.stet | The arrangements, margins and bookmark that are kept between visits |
| draw/ | The pencil, the handwriting and the drawings |
| sheet/ | The page's regions and controls |
| testing/ | How a page test opens the page, plays it and reads it back |

The code uses the page's words: a step is a moment of a try, and a tick is a solved tray's mark. A
try is a `Trial`, since `try` is a word of Stet's.

The page uses Stet's look and its tabs, which don't report a click on the tab that's already open,
so index_tabs.stet listens for that itself. It leaves out extra/sortable, which orders the rows of
lists, where these parts go to points on a drawing, and widgets/shortcuts, which hears a key's press
but not its release. widgets/range_slider has two thumbs, so the trace uses the browser's own
slider.
