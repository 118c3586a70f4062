path {
  fill: none;
  stroke: currentColor;
  stroke-width: var(--pencil-weight, 1.35);
  stroke-linecap: round;
  stroke-linejoin: round;
}

.patch { fill: var(--paper) }

.hand { position: relative }

.hand svg {
  display: inline-block;
  height: 1.21em;
  max-width: none;
  overflow: visible;
  vertical-align: -0.3em;
  animation: write 110ms linear backwards;
}

.hand svg:not(:last-child) { margin-right: 0.33em }

@keyframes write {
  from { clip-path: inset(0 100% 0 0) }
  to { clip-path: inset(0) }
}
