@import "stet/look";

@palette { color: #2a5f9e; gray: warm }

:root {
  --desk: #33424a;
  --paper: #faf5e8;
  --squares: rgb(90 140 175 / 0.17);
  --graphite: #3b3a40;
  --faint: #66636b;
  --red-pencil: #b5372f;
  --blue-pencil: #2a5f9e;
  --pink: #ee6f8b;
  --fluid: #a5cbdd;
  --soap: #f5c842;
}

body {
  display: grid;
  place-items: center;
  min-height: 100dvh;
  overflow-x: clip;
  background: radial-gradient(circle at 40% 20%, #4a5d66, var(--desk) 70%) var(--desk);
}

svg { stroke-linecap: round; stroke-linejoin: round }

/* Everything is sized in ems, so that the whole notebook scales to fit the window. */
.notebook {
  position: relative;
  display: flex;
  flex-direction: row-reverse;
  font-size: max(11px, min(100vw / 80, 100dvh / 48));
  color: var(--graphite);
  background: none;
  outline: none;
}

.sheet {
  position: relative;
  display: grid;
  grid-template:
    "header drawing tray" auto
    "notes drawing tray" minmax(0, 1fr)
    "notes remark tray" 3em
    "baby trace key" 7em / 17em 44em 13em;
  height: 46em;
  padding-block: 1.2em 0.6em;
  border-radius: 0.2em 0.9em 0.9em 0.2em;
  background:
    linear-gradient(90deg, rgb(70 50 20 / 0.25), transparent 1.4em),
    linear-gradient(90deg, rgb(214 92 92 / 0.55) 0 0) 16.3em 0 / 1.5px 100% no-repeat,
    linear-gradient(var(--squares) 1px, transparent 0) 0 0 / 1.25em 1.25em,
    linear-gradient(90deg, var(--squares) 1px, transparent 0) 0 0 / 1.25em 1.25em,
    radial-gradient(var(--paper) 60%, #f1e8d2);
  box-shadow: 2px 2px 0 #e2d8c0, 4px 4px 0 #c9bea4, 0 1em 2.5em rgb(0 0 0 / 0.45);
}

.sheet > header { grid-area: header; padding-inline: 1.7em 1.2em }
.sheet :is(h1, h2, p) { margin: 0; line-height: 1.25 }
.sheet h1 { font-size: 1.85em; white-space: nowrap; --pencil-weight: 1.5 }
.sheet h2 { margin-top: 0.8em; font-size: 1.3em; color: var(--blue-pencil); --pencil-weight: 1.6 }
.aim { color: var(--faint) }
.advice { font-size: 1.08em }

.drawing { position: relative; grid-area: drawing; align-self: start; container-type: inline-size; isolation: isolate }
.drawing > svg { display: block; width: 100%; overflow: visible }

.sheet > aside { display: grid; grid-area: tray; align-content: start; gap: 1em; padding: 0.6em 1em 0 0.3em }

.help { display: grid; gap: 0.4em; color: var(--blue-pencil); text-align: center }
.baby { grid-area: baby; width: 100%; height: 100%; padding-inline: 1.2em 0.8em }
.remark { grid-area: remark; align-self: center; font-size: 1.35em; text-align: center }

.afterward { position: relative; z-index: 1; display: grid; grid-area: key; align-content: center; gap: 0.5em; padding-inline: 0.5em 1.2em }

/* Three buttons are taller than the key, and there's room above it. */
.afterward.of-three { align-self: end; padding-bottom: 0.4em }

/* It has a corner that no sac reaches, since a row would push the key off a phone's screen. */
.pencilled.all-the-soap { z-index: 1; grid-area: drawing; place-self: start end; margin: 0.3em 0.6em; color: var(--blue-pencil) }

.pencilled {
  justify-content: center;
  height: auto;
  min-height: 0;
  padding: 0.35em 0.6em;
  border: 0.1em solid;
  border-radius: 0.9em 0.4em 1em 0.5em / 0.5em 0.9em 0.4em 0.8em;
  background: var(--paper);
  color: inherit;
  font-size: 1em;
}

.pencilled.next { background: var(--soap); font-size: 1.35em }
.pencilled:hover { rotate: -1deg }

.pages { position: relative; margin: 0; padding: 0; perspective: 220em }

.turning {
  position: absolute;
  inset: 0;
  z-index: 3;
  transform-origin: left;
  animation: turn 900ms cubic-bezier(0.45, 0, 0.8, 0.7) forwards;
}

/* What's on a turning page has already been drawn. */
.turning * { animation: none !important }

@keyframes turn {
  85% { opacity: 1 }
  to { transform: rotateY(-100deg) skewY(-5deg); filter: brightness(0.75); opacity: 0 }
}

/* This is for a path whose pathLength is 1, and whose dashes are 1 long and 2 apart. */
@keyframes draw-line { from { stroke-dashoffset: 1.01 } }

@media (prefers-reduced-motion: reduce) {
  .notebook * { animation: none !important }
  .turning { display: none }
}

/* On a narrow screen the page is one column, with the tabs along its top. */
@media (width < 880px) {
  body { align-items: start }
  .notebook { flex-direction: column; width: min(100vw - 12px, 36em); margin-block: 0.6em 1em; font-size: 15px }

  .sheet {
    grid-template:
      "header header"
      "drawing drawing"
      "remark remark" 3.6em
      "tray tray"
      "baby key" 5.6em
      "trace trace"
      "help help"
      "notes notes" / minmax(0, 2fr) minmax(0, 3fr);
    height: auto;
    padding: 0.7em 0.4em 1em;
    background-position: 0 0, 0.6em 0, 0 0, 0 0, 0 0;
  }

  /* The line of sacs always has room to wrap, so that the slider holds still under a finger. */
  .sheet.looking_back {
    grid-template:
      "header header"
      "drawing drawing"
      "remark remark" 4.2em
      "trace trace"
      "baby key" 6.4em
      "tray tray"
      "notes notes" / minmax(0, 2fr) minmax(0, 3fr);
  }

  .sheet > header { padding-inline: 1em 0.4em }
  .sheet > aside { display: contents }
  .afterward.of-three { grid-template-columns: auto auto; align-self: stretch; padding: 0 0.5em }
  .of-three > button { padding-inline: 0.2em; white-space: nowrap }
  .of-three > .next { grid-column: span 2 }
  .pencilled.all-the-soap { font-size: 0.9em }
  .help { grid-area: help; padding: 0.8em 1em 0 }
  .sheet h1 { font-size: 1.5em }
  .sheet h2 { margin-top: 0.3em }
  .remark { padding-inline: 0.6em; font-size: 1.15em }
  .crossed_out .remark { align-self: end; font-size: 0.9em; line-height: 1 }
}
