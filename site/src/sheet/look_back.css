.readings { grid-area: remark; align-self: center; font-size: 1.2em; text-align: center }
.caption { color: var(--blue-pencil) }
.nearness > span { white-space: nowrap }

/* Their figures change too fast to be written out stroke by stroke. */
.readings :global(.hand svg) { animation: none !important }

.leaving { display: grid; grid-area: key; align-content: center; gap: 0.5em; padding-inline: 0.5em 1.2em }
.start { background: var(--soap) }

.study { display: grid; grid-area: tray; align-content: space-between; gap: 0.6em; padding: 0.6em 1em 0 0.3em }
.tries :global(button) { padding-inline: 0.2em }

@media (width < 880px) {
  .readings { align-self: start; padding-inline: 0.6em; font-size: 1.1em }
  .study { padding: 0.2em 1.2em 0 1em }
  .tries { order: -1 }
}
