.key {
  display: grid;
  grid-area: key;
  grid-template-columns: 1fr;
  align-self: center;
  gap: 0.6em;
  height: auto;
  margin-inline: 0.5em 1.2em;
  padding: 0;
  outline: none;
  background: none;
  font-size: inherit;
  text-align: center;
  touch-action: none;
  user-select: none;
  -webkit-user-select: none;
}

.cap {
  padding: 0.45em;
  border: 0.1em solid var(--graphite);
  border-radius: 0.6em 0.45em 0.7em 0.4em;
  background: #f8c9cd;
  box-shadow: 0 0.25em 0 var(--graphite);
  font-size: 1.3em;
  transition: translate 60ms, box-shadow 60ms, background 300ms;
}

.key:focus-visible .cap { outline: 0.1em dashed var(--blue-pencil); outline-offset: 0.25em }
.down .cap { translate: 0 0.22em; background: #f3a3b1; box-shadow: none }
.key[aria-disabled="true"] { opacity: 0.4 }
.key[aria-disabled="true"] .cap { background: var(--paper) }

@media (pointer: coarse) { .for-keys { display: none } }
@media not (pointer: coarse) { .for-touch { display: none } }
