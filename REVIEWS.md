# Reviews

## 2027-01-08, of commit 379b54f

I played the built page in Chromium by mouse, finger and keys, at five window sizes. That took in
short trays, looking back, double clicks, two windows, damaged and full storage, 600 saved notes,
many searches cut short, and a lost connection. Outside the page I played about 550,000 different
arrangements of trays 3 to 69, and compared each note with where the air went. I followed nudges to
a win on trays 1 to 260 and their short trays, and checked the search for less soap against every
arrangement wherever it gave up on trays 1 to 600.

There are three bugs. Each was seen on the page.

### 1. A note blames a sac that was losing air, and clears the real thief

- **Input:** tray 8, with A and B big and a drop each, C small with two drops, D small, E and F
  middling, pegs on the tube to D and E and the tube to E, and the straw on the tube to F. Breathe.
- **Right:** E is the thief. It swells on every step of the breath out, from 65% to 110%, and is
  marked "thief!" on the way. F shrinks from 141% to 75%, and gains only on the last step, when it
  takes 3% of what D loses and E takes 35%.
- **Seen:** "1. On breath 1, D squeezed harder than F, and emptied itself into it." Once the try is
  crossed out, F is marked "thief!" and E isn't. So the player is sent to mend the wrong sac.

Two more of the kind:

- Tray 7, with A small, B big with the drop, C big, E middling, the peg on the tube to A and the
  straw on the tube to E. The note says that A emptied itself into E, and E is marked. But no arrow
  leads to E, the red beads run into B and C, and E's chart falls through the whole breath out.
- Tray 3, with A small, B and C big, the peg on the tube to A, and no soap. The note says that A
  emptied itself into C. But C gains only on the last two steps, and on the last, 94% of what A
  loses goes up the windpipe and 5% to C.

Cases as stark as these are rare: fewer than 1 in 2,000 of the notes that blamed a sac.

### 2. A note says that air went up the windpipe when it went into a neighbour

- **Input:** tray 7, with B and C big, D middling, E small with the drop, the peg on the tube to D
  and E, and the straw on the tube to D. Take one breath, and open the note.
- **Right:** E emptied into D, during the breath in. The look back shows it: E is at 40% on step 60
  and closed on step 72. On steps 66 and 70 its arrow points out and D's points in, while the
  windpipe's points in too, and nothing has been breathed out.
- **Seen:** "1. On breath 1, E blew its air up the windpipe, and closed.", beside a ledger that says
  "55 ml in = 55 in the sacs + 0 breathed out". No sac is marked "thief!".

The same note came up on trays 8, 9, 16, 38, 50 and 65, for a sac that closed on the first breath in.

### 3. "Less soap" is silently missing if the connection has dropped

- **Input:** load the page in a browser that hasn't played it before, and lose the connection before
  the first try. Win tray 2 with A big, B middling, C small with two drops, and the third drop left
  in the tray.
- **Right:** the cry offers "Less soap". README.md says that a win that leaves a drop in the tray
  always earns the offer, and the try itself needs no connection.
- **Seen:** six seconds after the cry there's only "Next tray" and "Keep tinkering", with no message,
  just as on a tray that can't be won with less. Tray 9 does the same.

### For the owner to decide

- **Should a try cry if a sac opened and then closed during the first breath in?** SPEC.md gives the
  cry "when every sac stays open for three breaths", and README.md says that no try is lost during
  that breath in. Take tray 9, with A and D big, B small and C middling with two drops each, E small
  with one, F and G middling, pegs on the tubes to E and to G, and the straw on the tube to A. B
  drains and reaches 42%. Then it's closed from step 59 to step 101, and shrinks out of sight. It
  reopens, and the try ends in "Three breaths, and every sac open" and a tick. Trays 8 and 42 can be
  won that way too, and a sac closes like this in tray 497's own answer.
- **Is it all right that the search misses some short trays?** It missed five on trays 1 to 600,
  starting from each tray's own answer: on 264 and 406, and on short trays of 276, 387 and 413. Win
  tray 264 with A, F and G middling, C and E small with a drop each, D big, and the peg on the tube
  to C, and there's no "Less soap". Yet it can be won with no soap: A, B and G middling, D big, E and
  F small, and the peg on the tube to E and F.
- **Should the page work on a phone that's held sideways?** At 844 by 390, the drawing and the key
  don't fit on the screen together, so the player breathes without seeing most of the lungs. In a
  window of 800 by 600, Space scrolls the top two fifths of the drawing out of view.
- **Should an idle window be able to wipe a margin?** Open tray 1 in two windows, fail three times in
  one, and then once in the other. After a reload there's one note, and the earned nudge is gone.
  That's the rule that was asked for, but since then notes have become the way back to a best try.

## 2027-01-08, of commit 4cc444a

This looked where the review above didn't, and doesn't repeat its findings. In Chromium, by mouse and
finger, I reached for parts where they're drawn, before a try, on a crossed-out page and in a cry. I
tried the slider across tries of different lengths, held keys, the tabs by keyboard, leaving the page
and coming back, high contrast, and about 1,800 random clicks, drags, keys and reloads. I turned to
each of trays 10 to 1,000, and the slowest took 0.3 seconds. Outside the page I checked the top of
the first breath in about 620,000 random arrangements of trays 3 to 20, and followed nudges to a win
from 1,200 jumbled or half-built arrangements. None of trays 10 to 2,009 falls back on a lesson.

There are two bugs. Each was seen on the page.

### 1. On a crossed-out page, reaching for a drop takes the whole sac

- **Input:** tray 1, with A small, B big and a drop on each. Breathe until A closes. In the three
  seconds before the page turns, drag the drop that's drawn on A to the soap's hollow.
- **Right:** the drop goes back to the tray, and both sacs stay. README.md says that a part is taken
  off by dragging it away, and that picking one up rubs out a try, so parts can be moved here.
- **Seen:** the small sac comes off with its drop, tip A is bare, and that's saved. Dragging the same
  drop to B swaps the two sacs, and clicking it says "Now pick a tip for it." It's the same by mouse
  at 1280 by 800 and by finger at 390 by 700.

On that same page, dragging B's drop to A with the mouse does nothing at all, though it's the very
move that wins the tray. It works once the page has turned. Tray 2 has both faults in the failure of
TICKET.md's case 1: the mouse finds the sac under C's drop, and nothing under one of B's two drops.

### 2. A try can cry although a sac still had fluid after the first breath in

- **Input:** tray 8, with A middling, B small with one drop, C small with two, D middling with one,
  E big, and F big with one. Put pegs on the tube to C and the tube to A, B and C, and the straw on
  the tube to B. Hold the key until "Full. Now let go", and then finish the three breaths.
- **Right:** the try is crossed out, with a note that B never drained. README.md says that "a try
  fails if a sac still has fluid in it after the first breath in", and calls it proved that "once
  the first breath is in, a try goes on only while every sac is open".
- **Seen:** with the lungs full, B has a blue puddle in it for as long as the key is held. The puddle
  goes on the first step of the breath out, and the try ends in "Three breaths, and every sac open"
  and a tick.

This isn't the question above about a sac that closes and reopens, since B hasn't opened at all when
the breath in ends. Such wins are rare: 2 in 88,000 random arrangements of tray 8, 1 in 88,000 of
tray 9, and 8 in 8,000 of tray 19. Earlier tickets asked that every arrangement end as before, so
the owner may prefer that README.md's two sentences change.

### For the owner to decide

- **Should a breath begin if Space is already down when the page turns?** Fail tray 1, and press and
  hold Space while it's crossed out. The page turns and says "hold the key to breathe in", but
  nothing happens until Space is let go and pressed again.
- **Should turning back to a tray show what another window has saved?** Turn from tray 1 to tray 2.
  In a second window, add a drop on tray 1, fail, and close that window. Back in the first, tray 1
  has its old arrangement and an empty margin.
- **Should the page be readable in high contrast?** With dark forced colors, the sacs' numbers are
  white on pale blue, the tips' letters are dark gray on black, and the trace's baseline all but
  vanishes.
