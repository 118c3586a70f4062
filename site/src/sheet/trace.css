.trace { position: relative; grid-area: trace; align-self: center; color: var(--faint) }
svg { display: block; width: 100%; overflow: visible }
path { fill: none; stroke: var(--graphite) }
.flat { stroke-width: 1.2; opacity: 0.55 }
.line { stroke-width: 2.2 }
.held { stroke: var(--blue-pencil); stroke-width: 2.4 }
.ledger { text-align: center }

/* Its figures change too fast to be written out stroke by stroke. */
.ledger :global(.hand svg) { animation: none !important }

.slider { position: absolute; top: 0; bottom: 1.25em; --thumb: 2em }

/* It overhangs by half a thumb, so that the middle of its thumb is always on the knob. */
input {
  position: absolute;
  inset: 0 calc(var(--thumb) / -2);
  width: calc(100% + var(--thumb));
  max-width: none;
  height: 100%;
  margin: 0;
  padding: 0;
  font-size: inherit;
  opacity: 0;
  appearance: none;
  cursor: ew-resize;
  touch-action: none;
}

input::-webkit-slider-thumb { width: var(--thumb); height: 3em; border: 0; appearance: none }
input::-moz-range-thumb { width: var(--thumb); height: 3em; border: 0 }

.knob {
  position: absolute;
  inset-block: 15% 15%;
  width: 0.7em;
  border: 0.14em solid var(--blue-pencil);
  border-radius: 0.4em 0.3em;
  background: rgb(42 95 158 / 0.25);
  translate: -50%;
  pointer-events: none;
}

input:focus-visible + .knob { outline: 0.1em dashed var(--blue-pencil); outline-offset: 0.2em }
