/* The fields of a scout's report, and the observations that need a rating. */

.report-fields { display: grid; grid-template-columns: minmax(0, 1fr); gap: 0.35rem }
.report-fields textarea { min-height: 0; resize: none }
.chances :is(.report-fields, .uncounted) { grid-column: 1 / -1; margin-bottom: 0.3rem }

.rating { display: grid; grid-template-columns: repeat(5, minmax(0, 1fr)) auto; gap: 0.3rem }

.rating [aria-pressed="true"] {
  border-color: transparent;
  background: var(--good);
  color: var(--panel);
  font-weight: 700;
}

.panel.unrated { grid-template-columns: minmax(0, 1fr) auto; align-items: center; font-size: 0.9rem }

.rating-sheet > header { display: flex; align-items: start; justify-content: space-between }
.rating-sheet ol { margin: 0; padding: 0; list-style: none }
.rating-sheet li { padding-block: 0.6rem 0.8rem; border-top: 1px solid var(--border) }
.rating-sheet h3 { margin-bottom: 0.3rem; font-size: 0.9rem; font-weight: 400 }
.rating-sheet h3 b { font-size: 1.15rem }
