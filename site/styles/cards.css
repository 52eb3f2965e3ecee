/* The scouts' cards, on the screen and on paper. */

.card-tools [role="tablist"] { max-width: 100%; overflow-x: auto }

.cards {
  display: grid;
  grid-template-columns: repeat(auto-fill, minmax(13.5rem, 1fr));
  align-items: start;
  gap: 0.9rem;
  padding: 0;
}

.cards:not(:has(> :nth-child(2))) {
  grid-template-columns: minmax(0, 28rem);
  justify-content: center;
}

.scout-card {
  background: var(--panel);
  border: 1px solid var(--border);
  border-radius: 14px;
  overflow: hidden;
}

.scout-card header {
  display: flex;
  align-items: center;
  gap: 0.6rem;
  padding: 0.75rem 0.5rem 0.75rem 0.8rem;
  background: #121a24;
  color: #f2f6fa;
}

.scout-card header button { color: inherit }
.scout-card header button:hover { background: #ffffff26 }
.scout-card hgroup { flex: 1; min-width: 0; line-height: 1.25 }
.scout-card hgroup > * { margin: 0; overflow: hidden; text-overflow: ellipsis; white-space: nowrap }
.scout-card hgroup p { color: #a9b7c6; font-size: 0.78rem }
.scout-card > p { padding: 1rem }
.scout-card ol { margin: 0; padding: 0; list-style: none }

.scout-card li {
  display: grid;
  grid-template-columns: 2.5rem auto minmax(0, 1fr);
  align-items: center;
  gap: 0.4rem;
  min-height: 2.4rem;
  margin: 0;
  padding: 0.2rem 0.5rem 0.2rem 0.8rem;
  border-top: 1px solid var(--border);
}

.scout-card li > small { min-width: 2.4rem; color: var(--muted-foreground); white-space: nowrap }
.scout-card li.past { opacity: 0.6 }

.job {
  grid-column: 3;
  padding: 0.15rem 0.55rem;
  border-radius: 6px;
  font-size: 0.82rem;
  color: var(--muted-foreground);
}

.job.watch {
  display: flex;
  align-items: baseline;
  justify-content: space-between;
  color: var(--alliance);
  background: color-mix(in srgb, var(--alliance) 11%, transparent);
}

.job.watch strong { font-size: 1.05rem }
.job.missed strong { text-decoration: line-through }

.job.duty {
  color: var(--foreground);
  background: repeating-linear-gradient(135deg, var(--muted) 0 5px, transparent 5px 10px);
}

.to-circle { display: none }

/* On paper, each card starts a new sheet, with ratings to circle and room for notes by each robot. */
@media print {
  body { background: none }
  .shell > header, .page > :not(.cards):has(~ .cards), .scout-card button { display: none }
  .page { display: block; padding: 0 }
  .cards { display: block }
  .scout-card { border: 0; border-radius: 0; overflow: visible }
  .scout-card + .scout-card { break-before: page }
  .scout-card header { background: none; color: black }
  .scout-card hgroup p { color: inherit }

  /* A browser repeats a table's head on each sheet, so long as the head can't be split. */
  .scout-card { display: table; table-layout: fixed; width: 100% }
  .running-head { display: table-header-group; break-inside: avoid }

  .scout-card li {
    grid-template-columns: 2.8rem 4.5rem 9rem 7.5rem;
    min-height: 0;
    padding-block: 0;
    break-inside: avoid;
  }

  .scout-card li:has(.watch) { min-height: 2.8rem }
  .to-circle { display: flex; justify-content: space-between; padding-inline-start: 1rem }
}
