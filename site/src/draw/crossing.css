path {
  fill: none;
  stroke: var(--graphite);
  stroke-width: 3;
  stroke-dasharray: 1 2;
  opacity: 0.7;
  animation: draw-line 350ms ease-in backwards;
}

.ring { stroke: var(--red-pencil); opacity: 1 }
.first { animation-delay: 1100ms }
.second { animation-delay: 1500ms }

/* In a look back, it was drawn long ago. */
:global(.looking_back) path { animation: none }
