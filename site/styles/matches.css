/* The board's rows of matches, and the menu that picks a scout. */

.schedule { display: grid; grid-template-columns: minmax(0, 1fr); gap: 1.75rem }

.schedule > section > header {
  display: flex;
  flex-wrap: wrap;
  align-items: center;
  justify-content: space-between;
  gap: 0.5rem 1rem;
  margin-bottom: 0.6rem;
}

.played { scroll-margin-top: 4.5rem }

.matches {
  margin: 0;
  padding: 0;
  list-style: none;
  background: var(--panel);
  border: 1px solid var(--border);
  border-radius: var(--radius);
  overflow: hidden;
}

.match {
  display: grid;
  grid-template-columns: 4.2rem minmax(0, 1fr) minmax(0, 1fr) 9.5rem;
  align-items: center;
  gap: 0.3rem 0.7rem;
  margin: 0;
  padding: 0.45rem 0.75rem;
}

@container (width >= 50rem) {
  .played .match { grid-template-columns: 4.2rem minmax(0, 1fr) minmax(0, 1fr) }
}

.match + .match { border-top: 1px solid var(--border) }
.match.ours { box-shadow: inset 4px 0 var(--primary) }

.match-number {
  display: grid;
  justify-content: start;
  justify-items: start;
  gap: 0;
  line-height: 1.25;
}

.match-number small { color: var(--muted-foreground); white-space: nowrap }

.alliance { display: grid; grid-auto-flow: column; grid-auto-columns: minmax(0, 1fr); gap: 0.25rem }

.station {
  display: grid;
  grid-template-columns: minmax(0, 1fr);
  justify-items: start;
  gap: 0;
  padding: 0.3rem 0.5rem;
  line-height: 1.25;
  text-align: start;
  border: 1px solid transparent;
  border-radius: 7px;
}

.station b { color: var(--alliance); font-size: 1rem }

.station:is([data-look="booked"], [data-look="made"]) {
  background: color-mix(in srgb, var(--alliance) 11%, transparent);
}

.station:is([data-look="open"], [data-look="passed"]) b { font-weight: 500 }
.station.urgent { background: var(--caution-fill); border: 1px dashed var(--caution) }
.station.urgent .watcher { color: var(--caution); font-weight: 600 }
button.station:is(:hover, [aria-expanded="true"]) { border-color: var(--alliance) }
.station.own { background: var(--alliance) }
.station.own :is(b, .watcher) { color: var(--panel) }

.watcher {
  display: flex;
  align-items: center;
  gap: 0.2em;
  max-width: 100%;
  font-size: 0.8rem;
  position: relative;
}

.watcher > :is(span, s) { overflow: hidden; text-overflow: ellipsis; white-space: nowrap }
.watcher svg { flex: none; width: 1em; height: 1em; stroke-width: 3 }

.watcher:is([data-look="open"], [data-look="passed"], [data-look="missed"]) {
  color: var(--muted-foreground);
}

.watcher[data-look="made"] svg { color: var(--good) }
.watcher[data-look="missed"] svg { color: var(--red) }

.duties {
  margin: 0;
  padding: 0;
  list-style: none;
  font-size: 0.75rem;
  line-height: 1.3;
  color: var(--muted-foreground);
}

.duties li { margin: 0 }
.duties b { font-weight: 600 }

.scout-menu { min-width: 16rem; font-size: 0.9rem; color: var(--foreground) }
.scout-menu span { flex: 1 }
.scout-menu small { padding-inline-start: 1rem; color: var(--muted-foreground) }
.menu-title { padding: 0.4rem 0.6rem; font-weight: 600 }

@container (width < 50rem) {
  .match { grid-template-columns: 3.6rem minmax(0, 1fr) minmax(0, 1fr) }
  .match .duties { grid-column: 2 / -1; display: flex; flex-wrap: wrap; gap: 0 1rem }
  .match .duties:not(:has(li)) { display: none }
}

@container (width < 36rem) {
  .match { grid-template-columns: 3.6rem minmax(0, 1fr) }
  .match .alliance { grid-column: 2 }
  .match-number { grid-row: span 2 }
}
