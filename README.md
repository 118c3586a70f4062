# The First Breath

A puzzle in a pencilled notebook. You build a newborn's lungs from air sacs that steal from one
another, and try to keep every sac open for three breaths. Nine trays teach the parts, and after
those, more are dealt without end.

It's HTML and SVG, written in Stet, down to the strokes of the handwriting. Stet's pages are
experimental, and this one has only been tried in Chromium.

    stet run --watch    # serves the page, and needs Node 22.15 or later
    stet prove && stet test

## How to play

1. Drag each **sac** from the tray to a tip. Or click it and then the tip, or use Tab and Enter.
   The number in a sac is how hard it squeezes, and small sacs squeeze hardest.
2. Share out the rest. **Soap** lowers a sac's number, a **peg** pinches a tube, and a **straw**
   widens one. A long tube is slower than a short one. Only the sacs have to be used.
3. Hold **Space**, or the drawn key, until the lungs are full, and let go. Do that three times.
   Each breath is pushed out harder than the last. Enter on the drawn key takes a whole breath.

A breath that's let go too soon just waits for you. Escape, or picking up a part, rubs out a try.
A try fails if a sac still has fluid in it after the first breath in, or later falls below a sixth
full. After two failures you can ask for a nudge. The browser remembers which trays are solved, but
not a half-made arrangement.

The sacs follow Laplace's law, but the numbers are tuned for play. It isn't a medical model.

## The rules that it keeps

**Air between sacs goes from higher pressure to lower, and none goes missing.** It's proved that in
each tick, whatever passes between two sacs leaves the one that began the tick with the higher
pressure, and that a sac's air changes only by its flows to and from the others and the room. It's
proved that the sacs and the room always add up to the same amount, and that none holds less than
nothing. The formula for pressure, and how much air flows, are only tested.

**Every tray has an arrangement that works.** This is checked whenever a tray is made, by playing
its answer through three breaths: for the nine lessons as the page is built, and for the others as
they're dealt. It's proved that no tray gets past without that check, and that the player always has
the same tree and parts as the answer. It's only tested that an answer can be put together on the
page, and that the timing of the key never changes a try.

**The cry comes when every sac stays open for three breaths.** It's proved that a try can't begin
with a sac in the tray, that after the first breath in it goes on only while every sac is open, that
it's lost only over a sac that isn't, and that otherwise it's won just as the third breath ends. What
counts as open, and that a try has the sacs that were clipped on, are only tested.

**The baby never comes to harm.** It's proved that ending a try goes back to arranging, with the same
tray and every part where it was. The crossing out, the turning page and the baby who sleeps through
it are only tested.

Nothing that's drawn is proved. Page tests read back the pressures, sizes, arrows, notes, trace and
sums of air, and try dragging, touch, keys and interruptions. The nudges are only tested too.

## The code

It's in site/src.

| Where | What |
|-|-|
| rules/ | Sacs, air, arrangements, tries and trays, in whole numbers, with no vars or views |
| desk.stet, fingers.stet | The open page and the breathing key, and the part that's in the hand |
| draw/ | The pencil, the handwriting and the drawings |
| sheet/ | The page's regions and controls |

The page uses Stet's look and its tabs. It leaves out extra/sortable, which orders the rows of lists,
where these parts go to points on a drawing, and widgets/shortcuts, which hears a key's press but not
its release.
