.index { flex-direction: column; gap: 0.35em; width: 3.2em; padding: 1.6em 0 0; border: 0; box-shadow: none; overflow: visible }

.index :global([role="tab"]) {
  position: relative;
  justify-content: center;
  gap: 0;
  width: 2.1em;
  height: 2.7em;
  min-height: 0;
  margin: 0;
  padding: 0;
  border: 0;
  border-radius: 0 0.5em 0.5em 0;
  background: #cdbf9f;
  box-shadow: none;
  color: var(--graphite);
  font-size: 1.15em;
}

.index :global([role="tab"][aria-selected="true"]) { width: 2.7em; background: var(--paper); --pencil-weight: 2 }
.index :global([role="tab"]:has(.solved)) { background: #f3aab6 }

/* A solved tray's tab is ticked as well as pink. */
.index :global([role="tab"]:has(.solved))::before {
  content: "";
  position: absolute;
  inset: 0.2em 0.35em auto auto;
  width: 0.3em;
  height: 0.55em;
  border: solid;
  border-width: 0 0.1em 0.1em 0;
  rotate: 40deg;
}

.neighbours :global(button) { margin-top: 0.5em }

/* They go beside the title if they fit, since another row would push the key off a phone's screen. */
@media (350px <= width < 880px) {
  .neighbours { position: absolute; inset: 0.2em 0.6em auto auto; font-size: 0.9em; --button-gap: 0.3em }
  .neighbours :global(button) { margin-top: 0.2em; padding: 0.5em 0.4em }
}

@media (width < 880px) {
  .index { flex-direction: row; gap: 2px; width: auto; padding: 0 0.8em 0 0.2em }

  .index :global([role="tab"][aria-selected]) {
    flex: 1;
    width: auto;
    height: 2.1em;
    border-radius: 0.5em 0.5em 0 0;
  }
}
