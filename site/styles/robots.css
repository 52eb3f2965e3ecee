/* The table of rivals, and one rival's sheet. */

.robots :is(tr, thead, th) { --row-background: var(--panel); background: var(--panel) }
.robot-link { text-decoration-color: var(--border); font-weight: 700; font-size: 1rem }

.lone {
  padding: 0.1rem 0.5rem;
  margin-inline-end: -0.5rem;
  border-radius: 1rem;
  font-weight: 700;
  color: var(--lone);
  background: color-mix(in srgb, var(--lone) 14%, transparent);
}

.timeline { display: inline-flex; flex-wrap: wrap; gap: 4px; vertical-align: middle }

/* Each look has its own shape, so that color isn't the only cue. */
.look {
  display: inline-block;
  flex: none;
  box-sizing: border-box;
  width: 15px;
  height: 15px;
  border-radius: 50%;
}

.look[data-look="made"] { background: var(--good) }
.look[data-look="booked"] { border: 2.5px solid var(--good) }
.look[data-look="open"] { border: 1.5px dashed var(--muted-foreground) }
.look[data-look="passed"] { background: var(--muted-foreground); opacity: 0.45; scale: 0.4 }
.look[data-look="missed"] {
  background: var(--red);
  border-radius: 0;
  clip-path: polygon(20% 5%, 50% 35%, 80% 5%, 95% 20%, 65% 50%, 95% 80%, 80% 95%, 50% 65%, 20% 95%, 5% 80%, 35% 50%, 5% 20%);
}

.look-key {
  display: flex;
  flex-wrap: wrap;
  gap: 0.2rem 0.9rem;
  margin-block: 0;
  padding: 0;
  list-style: none;
  font-size: 0.82rem;
  color: var(--muted-foreground);
}

.look-key li { display: flex; align-items: center; gap: 0.3rem; margin: 0 }

.robot-sheet[open] {
  display: grid;
  grid-template-columns: minmax(0, 1fr);
  align-content: start;
  gap: 1rem;
}

.robot-sheet > * { margin: 0 }
.robot-sheet > header { display: flex; align-items: center; gap: 0.75rem }
.robot-sheet .badge { margin-inline-end: auto }
.robot-sheet h2 { flex: none; margin: 0; font-size: 1.5rem }
.robot-sheet .pips { flex: 1 }
.robot-sheet .pips i { height: 10px }

.chances { padding: 0; list-style: none }

.chances > li {
  display: grid;
  grid-template-columns: auto 3rem 1fr 8.5rem;
  align-items: center;
  gap: 0.6rem;
  margin: 0;
  padding: 0.35rem 0;
  border-top: 1px solid var(--border);
}

.chances > li > small { color: var(--muted-foreground) }
.chances .past > b { font-weight: 500; color: var(--muted-foreground) }
.chances .watcher { font-size: 0.9rem }

.number-field input { max-width: 5.5rem }
