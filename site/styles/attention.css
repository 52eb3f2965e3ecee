/* The board's side column: the totals, and the robots that need attention. */

.board {
  display: grid;
  grid-template-columns: minmax(0, 1fr) 21rem;
  grid-template-rows: auto 1fr;
  align-items: start;
  gap: 1.5rem 1.25rem;
}

.board > :is(.now, .schedule) { grid-column: 1; container-type: inline-size }
.board > aside { grid-area: 1 / 2 / span 2; display: grid; gap: 0.75rem }

.board > aside h2 { display: flex; align-items: center; gap: 0.5rem; font-size: 1rem }
.board > aside h2 svg { color: var(--tone) }
.board > aside .panel { gap: 0.5rem }
.board > aside ul { margin: 0; padding: 0; list-style: none }
.board > aside ul:not(:has(li)) { display: none }
.board > aside li { margin: 0 }
.board > aside .muted { font-size: 0.85rem }

.running-out { --tone: var(--caution) }
.one-opinion { --tone: var(--lone) }
.unreachable { --tone: var(--red) }

.count {
  margin-inline-start: auto;
  padding: 0 0.55rem;
  border-radius: 1rem;
  background: var(--tone);
  color: var(--panel);
  font-size: 0.85rem;
}

.count.zero { background: var(--muted); color: var(--muted-foreground) }

.folded > li:nth-child(n + 6) { display: none }
.more { justify-self: start; font-size: 0.85rem }

.entry {
  display: grid;
  grid-template-columns: auto 1fr;
  align-items: center;
  gap: 0 0.75rem;
  width: calc(100% + 1rem);
  margin-inline: -0.5rem;
  padding: 0.35rem 0.5rem;
  text-align: start;
  border-radius: 7px;
}

.entry:hover { background: var(--muted) }
.entry .progress { justify-self: end }
.entry .progress small { color: var(--muted-foreground) }
.entry .why { grid-column: 1 / -1; font-size: 0.82rem; color: var(--muted-foreground) }
.entry em { color: var(--tone); font-style: normal; font-weight: 600 }

.robot-chips { display: flex; flex-wrap: wrap; gap: 0.3rem }

.robot-chips > * {
  display: block;
  padding: 0.15rem 0.55rem;
  border-radius: 1rem;
  font-size: 0.8rem;
  background: color-mix(in srgb, var(--tone) 12%, transparent);
}

.shares { display: flex; gap: 2px; height: 12px; border-radius: 6px; overflow: hidden }
.legend { display: grid; grid-template-columns: 1fr 1fr; font-size: 0.85rem }

.legend i {
  display: inline-block;
  width: 0.7em;
  height: 0.7em;
  margin-inline-end: 0.45em;
  border-radius: 3px;
}

[data-share="made"] { background: var(--good) }
[data-share="booked"] { background: color-mix(in srgb, var(--good) 32%, transparent) }
[data-share="to_book"] { background: #f5b02e }
[data-share="out_of_reach"] { background: var(--red) }

.plan-buttons { display: flex; gap: 0.4rem; margin-top: 0.25rem }
.plan-buttons .primary { flex: 1 }

/* The warnings stay beside whichever match the lead is working on. */
@media screen and (width >= 62rem) {
  .board > aside {
    position: sticky;
    top: 4rem;
    max-height: calc(100dvh - 4.75rem);
    overflow-y: auto;
    scrollbar-width: thin;
  }
}

@media (width < 62rem) {
  .board { grid-template-columns: minmax(0, 1fr); grid-template-rows: none }

  .board > aside {
    grid-area: auto;
    grid-template-columns: repeat(auto-fit, minmax(min(18rem, 100%), 1fr));
  }
}
