.handle { font-size: inherit; user-select: none }
.handle.filled { cursor: grab; touch-action: none }

.spot {
  position: absolute;
  height: auto;
  min-width: 26px;
  min-height: 0;
  aspect-ratio: 1;
  padding: 0;
  border: 0.12em dashed transparent;
  border-radius: 50%;
  background: none;
  translate: -50% -50%;
}

:global(.arranging) .spot.filled:not(.offered):hover { border-color: var(--faint) }
.spot.offered { border-color: var(--blue-pencil); background: rgb(42 95 158 / 0.07); cursor: pointer }
.spot.offered:hover, .spot[aria-pressed="true"] { border: 0.16em solid var(--blue-pencil) }
