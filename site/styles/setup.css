/* The setup screen. */

.setup { display: grid; grid-template-columns: minmax(0, 1fr) 24rem; align-items: start; gap: 1rem }
.setup .panel > * { margin: 0 }

.list-editor { --code-min-height: 16rem; --code-max-height: 24rem; max-width: none }
.list-editor footer { justify-content: start }

.preview { display: grid; gap: 0.4rem; overflow-wrap: anywhere }
.preview :is(.red, .blue) { color: var(--alliance) }

@media (width < 56rem) {
  .setup { grid-template-columns: minmax(0, 1fr) }
}
