/* Each button has a column, so that a second click never lands on the other. */
.earlier-later { display: grid; grid-template-columns: 1fr 1fr; gap: var(--button-gap, 0.4em); color: var(--blue-pencil) }
button { white-space: nowrap }
.later { grid-column: 2 }
