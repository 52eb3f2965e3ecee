/* The match on the field, which is drawn as the arena's screen would be. */

.field {
  display: grid;
  gap: 1rem;
  padding: 1.1rem 1.25rem;
  color: #f2f6fa;
  border-radius: 16px;
  background:
    radial-gradient(60% 120% at 0% 100%, #d92d3f55, transparent),
    radial-gradient(60% 120% at 100% 100%, #2b74f055, transparent),
    #121a24;
  box-shadow: 0 0 0 1px #ffffff14 inset;
}

.field > header {
  display: flex;
  flex-wrap: wrap;
  align-items: center;
  justify-content: space-between;
  gap: 0.75rem;
}

.field hgroup p {
  color: #5eead4;
  font-size: 0.72rem;
  font-weight: 700;
  letter-spacing: 0.12em;
  text-transform: uppercase;
}

.field h2 { margin: 0; font-size: 1.8rem; line-height: 1.15 }
.field h2 small { color: #a9b7c6; font-size: 1rem; font-weight: 500 }

.field button.primary {
  background: #5eead4;
  border-color: transparent;
  color: #06231f;
  font-weight: 700;
}

.day-verdict { display: flex; flex-wrap: wrap; gap: 0.75rem 3rem; margin: 0 }
.day-verdict dt { color: #c2cedb }
.day-verdict dd { margin: 0; font-size: 2.4rem; font-weight: 700; line-height: 1.15 }

.lineup { display: grid; grid-template-columns: repeat(2, minmax(0, 1fr)); gap: 0.8rem 1.25rem }

.lineup > footer {
  grid-column: 1 / -1;
  display: flex;
  flex-wrap: wrap;
  justify-content: space-between;
  gap: 0 1rem;
}

.lineup :is(.duties, .idle) {
  display: flex;
  flex-wrap: wrap;
  gap: 0 1rem;
  font-size: 0.85rem;
  color: #c2cedb;
}

.lineup .idle { display: block }

.end-zone {
  --alliance: #ff6673;
  display: grid;
  grid-auto-flow: column;
  grid-auto-columns: minmax(0, 1fr);
  gap: 0.45rem;
}

.end-zone.blue { --alliance: #5c9dff }

.tile {
  --good: #5eead4;
  display: grid;
  grid-template-columns: minmax(0, 1fr);
  align-content: start;
  gap: 0.45rem;
  min-height: 10.2rem;
  padding: 0.6rem 0.55rem 0.35rem;
  background: #0b1119b3;
  border-top: 4px solid var(--alliance);
  border-radius: 10px;
}

.tile-robot { justify-self: start }
.tile b { font-size: 1.55rem; line-height: 1; letter-spacing: -0.02em }
.tile .progress { display: grid; gap: 0.25rem }
.tile .progress small { color: #a9b7c6 }

.tile.own {
  background: color-mix(in srgb, var(--alliance) 55%, #121a24);
  place-content: center;
  justify-items: center;
}

.tile[data-look="missed"] b { opacity: 0.55 }

.tile-scout {
  justify-content: start;
  gap: 0.35rem;
  min-width: 0;
  padding-inline: 0.35rem;
  background: #ffffff17;
  border: 1px solid transparent;
}

.tile-scout .avatar { flex: none; width: 1.4rem; height: 1.4rem; font-size: 0.7rem }
.tile-scout .watcher { min-width: 0; font-size: 0.88rem }

.tile[data-look="open"] .tile-scout {
  justify-content: center;
  background: none;
  border: 1px dashed #ffffff4d;
}

.tile.urgent .tile-scout { border-color: #fbbf4a }
.tile.urgent .tile-scout .watcher { color: #fbbf4a }
.tile[data-look="missed"] .watcher svg { display: none }

.miss { color: #a9b7c6; font-weight: 500 }
.miss[aria-pressed="true"] { background: #ff667333; color: #ffb3ba }

.progress { display: inline-flex; align-items: center; gap: 0.5rem }
.progress small { font-size: 0.75rem; white-space: nowrap }
.pips { display: flex; gap: 2px; min-width: 4rem; overflow: hidden }

.pips i {
  flex: 1;
  height: 6px;
  border-radius: 2px;
  background: color-mix(in srgb, currentColor 16%, transparent);
}

.pips i.made { background: var(--good) }
.pips i.booked { background: none; box-shadow: inset 0 0 0 1px var(--good) }

.pips i.lost {
  background: repeating-linear-gradient(120deg, var(--red) 0 2px, transparent 2px 4px);
}

@container (width < 44rem) {
  .field { padding: 0.9rem 0.7rem }
  .lineup { grid-template-columns: minmax(0, 1fr) }
  .tile { min-height: 0 }
}
