.notes {
  display: grid;
  grid-area: notes;
  align-content: start;
  gap: 0.7em;
  margin: 0;
  padding: 1.2em 1.1em 0 1.4em;
  list-style: none;
}

li { margin: 0; color: var(--faint); line-height: 1.15 }
li:last-child { color: var(--red-pencil) }

.note {
  display: flex;
  align-items: center;
  justify-content: start;
  gap: 0.6em;
  width: 100%;
  height: auto;
  min-height: 0;
  padding: 0;
  border: 0;
  border-radius: 0.5em 0.2em;
  color: inherit;
  font: inherit;
  text-align: start;
  white-space: normal;
  cursor: pointer;
}

.note:is(:hover, [aria-current="true"]) { background: rgb(42 95 158 / 0.1) }
.furthest { padding-inline: 0.3em; border-radius: 0.5em 0.2em; background: rgb(245 200 66 / 0.5); color: var(--graphite) }

/* The notes are at the bottom of a narrow page, so the newest comes first. */
@media (width < 880px) {
  .notes { display: flex; flex-direction: column-reverse }

  /* That's off a phone's screen, so while its try is crossed out, it shares the remark's row. */
  :global(.crossed_out) li:last-child {
    position: absolute;
    inset: 0 0.4em 1.1em 1em;
    grid-area: remark;
    line-height: 1;
  }

  :global(.crossed_out) li:last-child .note { justify-content: center; height: 100%; text-align: center }
  :global(.crossed_out) li:last-child .note > :global(svg) { display: none }
}
