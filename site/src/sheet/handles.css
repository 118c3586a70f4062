.handle { font-size: inherit; user-select: none }
.handle.filled { cursor: grab; touch-action: none }

/* They're centered by a margin, since a translated spot couldn't lift its cores over other spots. */
.spot, .core {
  position: absolute;
  width: calc(2 * var(--radius));
  height: calc(2 * var(--radius));
  margin: calc(-1 * var(--radius));
  border-radius: 50%;
}

.spot { min-width: 0; min-height: 0; padding: 0; border: 0.12em dashed transparent; background: none }
.core.soap { z-index: 1 }
.core.tip { z-index: 2 }

:global(.arranging) .spot.filled:not(.offered):hover { border-color: var(--faint) }
.spot.offered { border-color: var(--blue-pencil); background: rgb(42 95 158 / 0.07); cursor: pointer }
.spot.offered:hover, .spot[aria-pressed="true"] { border: 0.16em solid var(--blue-pencil) }
