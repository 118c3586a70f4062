# The First Breath

A puzzle in a pencilled notebook. You build a newborn's lungs from air sacs that steal from one
another, and try to keep every sac open for three breaths. Nine trays teach the parts, and after
those, more are dealt without end.

It's HTML and SVG, written in Stet, down to the strokes of the handwriting. Stet's pages are
experimental, and this one has only been tried in Chromium. It isn't made for a short window, such
as a phone held sideways, or for forced colors.

    stet run --watch    # serves the page, and needs Node 22.15 or later
    stet prove && stet test --scripts

## How to play

1. Drag each **sac** from the tray to a tip. Or click it and then the tip, or use Tab and Enter.
   The number in a sac is how hard it squeezes, and small sacs squeeze hardest.
2. Share out the rest. **Soap** lowers a sac's number, a **peg** pinches a tube, and a **straw**
   widens one. A long tube is slower than a short one. Only the sacs have to be used.
3. Hold **Space**, or the drawn key, until the lungs are full, and let go. Do that three times.
   Each breath is pushed out harder than the last. Enter on the drawn key takes a whole breath.

To take a part off, drag it away, or click it and then its own hollow in the tray. A click on any
other hollow moves nothing, and picks up that kind if there's one left. A press on a drawn drop
takes a drop, and one on a sac's middle takes the sac, in a try, a crossing out or a cry too.

A breath that's let go too soon just waits for you. Escape, or picking up a part, rubs out a try.
A try fails at once if a sac is still wet on step 110, at the top of the first breath. It also fails
on the step that a drained sac falls below a sixth full, on any breath, with no chance to reopen.
Space that's held while the page turns starts no breath.

The sac that failed is ringed, with its number beside it. If two fail on one step, it's the earlier
letter. Only the sac that the note blames, if any, is marked "thief!". On a narrow screen, the note
is under the drawing until the page turns. After two failures you can ask for a nudge, which says
what it moved, and what had to make way.

The margin shows the latest four notes. Once there are two, the try that lasted the most steps is
marked "furthest", and the earliest wins a tie. If it's older than those four, it takes the place of
the oldest.

On a dealt tray, "Earlier tray" and "Later tray" step between tray 10 and the first dealt tray that
isn't solved.

The browser remembers which trays are solved, and each tray's arrangement and margin. A note is
saved as soon as its try is crossed out. If two windows change one tray, the later move's
arrangement is kept, and the later failure's margin. A damaged note is left out, and the rest are
counted as if that try had never been made. A note is damaged if it can't be read, or if its
arrangement doesn't fail. Any other is kept, and says what that try's note would say now. A visit
opens on the tray that was last turned to. If there's none, or it's solved, or no tab leads to it,
the visit opens on the first that isn't solved.

The sacs follow Laplace's law, but the numbers are tuned for play. It isn't a medical model.

### Who gets the blame

On the step that a sac closes, the note blames the sac that takes the most of its air, following the
arrows. If no sac takes a tenth of what it loses, the note blames the windpipe.

- Only that last step counts, whichever sac was swelling before it.
- Air that meets at a fork mixes evenly, and leaves by each tube in proportion to what that tube
  carries. So air from the windpipe or from a third sac adds nothing to a sac's share. A flow that's
  too faint to be drawn counts too, and shares are rounded down to a billionth at each fork.
- If two sacs take the same share, the earlier letter is blamed. Exactly a tenth is enough.

### Looking back

Click or tap a note, or press Enter on it, to look back at that try. That empties the hand and ends
any try, without turning the page. It opens at the last step, and has no timer. "Earlier try" and
"Later try" go through all of the tray's notes.

- A breath is 250 steps, 110 in and 140 out. The try is stretched to fill the trace, which becomes
  a slider, and takes the focus whenever a try is opened. Drag it, or use Right and Left for one
  step, Page Up and Page Down for 25, and Home and End.
- The drawing and the ledger are as they were just after that step. The crossing and the ring are
  on the last step alone.
- A line gives each sac as "wet", as "closed", or by its air as a percentage of full, rounded down.
  A chart, in the tray's place, draws each sac's air through the whole try, in a strip of its own.
- "Start from this" puts every part where that try had it, and is saved as any move is. "Back",
  Escape, another tray or a reload leaves your arrangement as it was.
- While it's open, no part can be moved, no nudge is offered, and Space starts nothing.

A saved note is checked by playing its try again. A tray opens once its newest twelve sound notes
are found, and older ones are checked just afterward, which for 200 long tries takes about a second.
Until that's done no note is marked "furthest", and the numbers may still count a damaged one.

### Less soap

A cry offers "Less soap" when the page knows an answer for the same tray with one drop fewer, so a
short tray can always be won. The button is there within five seconds of the cry, or not at all.

- It turns to the same tree and parts, with one drop fewer than that tray had, used or not, and
  everything back in the tray. The title says how many drops have gone.
- A short tray has a margin of its own. Notes, looking back and nudges work as on any tray, its cry
  can offer "Less soap" again, and "Next tray" goes where it would from the full tray.
- "All the soap", or the tray's own tab, ends any try or look back, and turns back to the full tray
  as it was won, with its own notes.
- Nothing of a short tray is saved, and its cry ticks nothing. Leaving it in any way forgets it.

Of the lessons, tray 2 can lose one drop, and trays 7, 8 and 9 can lose them all. The others can't
be won with less. A win that leaves a drop in the tray always earns the offer.

The answer is searched for in a worker while the winning try is breathed, and the last three
lessons' are written down too. The search plays up to 3,000 arrangements, which takes about five
seconds on a desktop, so on a large dealt tray it can miss an answer. On trays 10 to 209, starting
from each tray's own answer, it missed none. If it's still going five seconds after the cry, it's
stopped.

If the connection drops once the page has loaded, a cry still offers less soap after any win that
leaves a drop in the tray, and on any lesson or short lesson that can lose one. Other offers, on
dealt trays, can need the connection, since the worker's script is fetched when a try begins.

## The rules that it keeps

A try moves in steps, 250 to a breath. The proofs take it that nothing panics, which is only tested.

**Air between sacs goes from higher pressure to lower, and none goes missing.**

- Proved: in each step, whatever passes between two sacs leaves the one that began the step with the
  higher pressure, and a sac's air changes only by its flows to and from the others and the room.
  The sacs and the room always add up to the same amount, and none holds less than nothing. Soap
  never raises a sac's pressure.
- Proved: when a step's flows are added up along the tubes, as the arrows show them, they never lead
  from a sac to one with a higher pressure. They may join two whose pressures are exactly equal. The
  pressures that are kept for the drawing are those that the step began with.
- Proved: the air breathed in and the air breathed out are each counted as they pass, and differ by
  just what the sacs hold. The ledger's three figures balance, and each is within 1 ml of the truth.
- Only tested: the rest of the formula for pressure, that any air flows and how much, which sacs lie
  past each tube, and the ledger's wording.

**Every tray has an arrangement that works.**

- Checked whenever a tray is made, by playing its answer through three breaths: for the nine lessons
  as the page is built, for the others as they're dealt, and for a short tray before it's offered.
- Proved: no tray gets past without that check, and the player always has the same tree and parts as
  the answer. Starting with every part in the tray, the player's moves can put that answer together,
  and breathing then ends in a cry.
- Proved: a part goes where it's put if there's room for it, and otherwise nothing changes. A sac
  takes its drops along, whatever is in the way changes places with it, and nothing else moves. A
  tip has at most one sac, a tube one peg or straw, and a sac three drops. No drop is on a bare tip.
- Only tested: that dealing finds a new tray and doesn't fall back on a lesson, that clicks and drags
  make the right moves, that an arrangement comes back after a reload, and which tray a visit or a
  step opens. The answers of trays 1 to 11 and 13 are clicked together on the page, and played to a
  cry. Trays 1 to 150 are compared with a list of their trees and parts.

**The cry comes when every sac stays open for three breaths.**

- Proved: a try can begin just when no sac is in the tray, and no look back is open. It has just the
  sacs and drops that were clipped on, and each tube is pinched or widened by just the part that's
  on it. It ends the same way however the key is timed, and waits only for the key to be held on the
  way in, or let go when full.
- Proved: a try cries just when every sac has drained by step 110, and none has closed since it
  drained. A sac is open when it has drained and is at least a sixth full, and it never gets wet
  again. A try never goes past a step on which a sac has closed, or past step 110 with one that's
  wet. It's lost over nothing else, and otherwise it's won just as the third breath ends.
- Only tested: how the tubes add up to ways between the sacs, which is compared with a plain model,
  and that the keyboard, the mouse and a finger hold the key, and losing the focus lets it go.

**Only a cry ticks a tray.**

- Proved: the one function that ticks a tray is only called with a try that ended in a cry, and no
  other storage slot is kept under the ticks' name. These rest on Stet's experimental model of a
  page. Adding a tray's tick changes no other's.
- Checked by the compiler: all else that's saved, which is arrangements, margins and the bookmark,
  goes through shelf.stet, and that file can't call the code that ticks a tray (package.stet).
- Only tested: that shelf.stet doesn't go round its slots and write to the ticks directly, that the
  right tray is ticked, and that nothing read back shows a false tick.

**The baby never comes to harm.**

- Proved: ending a try goes back to arranging, with the same tray and every part where it was. A
  failed try adds one note, and no other try adds any.
- Proved: a note is about a sac that isn't open, and the breath that the try ended in. That sac is
  found never to have drained if it still has fluid, and only then.
- Proved: given each sac's share of the lost air, the blame follows the rule above. A sac is only
  blamed if, on the last step, it gained air while the closed one lost some, and its pressure was no
  higher.
- Only tested: working out the shares, which is compared with a plain model of the forks.
- Only tested: that the note gives the cause that was found, its wording, that air is going up the
  windpipe on the last step when it says so, that a margin comes back after a reload, that only a
  blamed sac is marked, the crossing out, the turning page and the baby who sleeps through it.

**A look back shows just what happened, and changes nothing.**

- Proved: the try that a look back gives for a step is the very one that a live try of that
  arrangement is at that step, however the key was timed or the step was reached. It's lost on the
  last step and on no other. A look back opens at the last step, and no move passes an end.
- Proved: opening one ends any try as Escape does. Apart from that, opening, stepping and leaving
  change no note, and only "Start from this" moves a part, to just where the try had it. There's no
  try while it's open, so there's no cry to tick a tray.
- Proved: checking a saved note keeps it just if its arrangement fails, makes it that try's note,
  and changes no other. The furthest is the earliest of the longest tries, and the margin has it and
  the latest notes, four at most. A sac is read as wet, closed or a percentage by the rule above.
- Only tested: that every saved note gets checked, that clicks, keys and drags ask for the right try
  and step, that "Start from this" is saved, the wording of the caption and the line, and the chart.

**A short tray is the same puzzle with less soap, and changes nothing else.**

- Proved: the tray that a cry can offer has the same tree, advice and parts as the one that's open,
  but for one drop, and counts one more drop as gone. It has an answer that works, as any tray does.
- Proved: the functions that tick a tray, and that save an arrangement or a margin, are never called
  with a short tray.
- Only tested, on random arrangements of every tree: that an arrangement ends the same way on a short
  tray as on the full one. What's proved is that taking a spare drop from the tray moves nothing on
  the tree.
- Only tested: that a cry offers less soap at all. The search is compared with playing every
  arrangement of some small trays, and can miss an answer on a large one. test/offline.mjs wins six
  tries on the built page in Chromium, with its connection cut, and takes each offer.
- Only tested too: the title's wording, which tray each button and tab turns to, and that the full
  tray comes back as it was won.
- Only checked by hand, in Chromium: the search's speed, and that it's stopped after five seconds. A
  page test's worker always answers at once.

Nothing that's drawn is proved. Page tests read back the pressures, sizes, arrows, beads, notes,
trace and ledger, including every arrow and number of the seven-sac tray five times a second through
a breath. They try dragging, touch, two fingers at once, keys and interruptions. They measure a
crossed-out page too: that its words are clear of the crossing on each tree, and that its note, the
drawing and the key fit a phone of 390 by 700 on trays 1 to 10, as a look back does on trays 1,
8 and 9. On trays 7 and 8, at that size and at 1280 by 800, they check that the cry's three buttons
and "All the soap" are in view and clear of their neighbours. The nudges are only tested too.

At both sizes, on seven lessons, tests point at every drawn drop and sac before a try, partway in,
and at its end, and press one by mouse or finger. While a page is turning, a press goes to the page
beneath it.

## The code

It's in site/src. `stet prove` keeps the proofs that took a long search in proofs/found.

| Where | What |
|-|-|
| rules/ | Sacs, air, arrangements, tries and trays, in whole numbers, with no vars or views |
| rules/walkthrough.stet | A player who solves any tray, for the proof that it can be done |
| rules/less_soap.stet | The search for an answer that needs one drop fewer |
| desk.stet, fingers.stet | The open page and the breathing key, and the part that's in the hand |
| shelf.stet | The arrangements, margins and bookmark that are kept between visits |
| draw/ | The pencil, the handwriting and the drawings |
| sheet/ | The page's regions and controls |

The page uses Stet's look and its tabs, which don't report a click on the tab that's already open,
so index_tabs.stet listens for that itself. It leaves out extra/sortable, which orders the rows of
lists, where these parts go to points on a drawing, and widgets/shortcuts, which hears a key's press
but not its release. widgets/range_slider has two thumbs, so the trace uses the browser's own
slider.
