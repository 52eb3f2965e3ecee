/* The setup screen. */

.setup { display: grid; grid-template-columns: minmax(0, 1fr) 24rem; align-items: start; gap: 1rem }
.setup .panel > * { margin: 0 }

.list-editor { max-width: none }
.list-editor textarea { field-sizing: fixed; height: 22rem; max-height: none; font-family: ui-monospace, monospace; font-size: 0.9rem; white-space: pre }
.list-editor .muted { font-weight: 400 }
.list-editor footer { justify-content: start }

.preview { display: grid; gap: 0.4rem; overflow-wrap: anywhere }
.preview :is(.red, .blue) { color: var(--alliance) }

@media (width < 56rem) {
  .setup { grid-template-columns: minmax(0, 1fr) }
}
