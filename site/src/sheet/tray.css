/* The tray is a piece of card, taped to the page. */
.tray {
  position: relative;
  display: grid;
  padding: 0.9em 0.35em 0.4em;
  border-radius: 0.2em;
  background: #efe2c4;
  box-shadow: 0 0.1em 0.35em rgb(70 50 20 / 0.35);
  rotate: 0.8deg;
}

.tray::before {
  content: "";
  position: absolute;
  inset: -0.7em 30% auto;
  height: 1.4em;
  background: rgb(240 170 180 / 0.6);
  rotate: -3deg;
}

.hollow {
  display: flex;
  align-items: center;
  justify-content: start;
  gap: 0.3em;
  height: auto;
  padding: 0.2em;
  border: 0.12em solid transparent;
  border-radius: 0.9em 0.5em 1em 0.4em;
}

.hollow:hover { background: rgb(255 255 255 / 0.35) }
.hollow[aria-pressed="true"] { border-color: var(--blue-pencil); background: var(--paper) }
.hollow > svg { flex: none; width: 5em; height: auto; overflow: visible }
.used-up > svg { opacity: 0.16; filter: grayscale(1) }
.used-up .words { color: var(--faint) }
.words { display: grid; text-align: start; line-height: 1.15; white-space: nowrap }
.words small { font-size: 0.85em; color: var(--faint) }

.carried {
  position: fixed;
  z-index: 5;
  width: 7em;
  translate: -50% -50%;
  filter: drop-shadow(0 0.3em 0.25em rgb(0 0 0 / 0.3));
  pointer-events: none;
}

@media (width < 880px) {
  .tray {
    grid-area: tray;
    grid-auto-columns: minmax(0, 1fr);
    grid-auto-flow: column;
    margin: 0.4em;
    padding: 0.3em 0.1em;
    rotate: none;
  }

  .tray::before { inset: -0.5em 42% auto; height: 0.9em }
  .hollow { flex-direction: column; gap: 0; padding-inline: 0 }
  .hollow > svg { width: min(100%, 4em) }
  .words { font-size: 0.9em; text-align: center; white-space: normal }
  .words small { display: none }
}
