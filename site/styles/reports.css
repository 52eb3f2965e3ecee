/* The fields of a scout's report. */

.report-fields { display: grid; grid-template-columns: minmax(0, 1fr); gap: 0.35rem }
.report-fields textarea { min-height: 0; resize: none }
.chances :is(.report-fields, .uncounted) { grid-column: 1 / -1; margin-bottom: 0.3rem }

.rating { display: grid; grid-template-columns: repeat(5, minmax(0, 1fr)) auto; gap: 0.3rem }

.rating [aria-pressed="true"] {
  border-color: transparent;
  background: var(--good);
  color: var(--panel);
  font-weight: 700;
}
