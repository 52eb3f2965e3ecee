/* The crew's screen. */

.add-scouts {
  grid-template-columns: minmax(0, 28rem) auto;
  justify-content: start;
  align-items: end;
  gap: 0.6rem;
}

.add-scouts > * { align-self: end; margin: 0 }

.crew { display: grid; gap: 0.75rem; margin: 0; padding: 0; list-style: none; outline: none }
.scout { margin: 0; gap: 0.6rem }

.scout-name {
  width: 11rem;
  margin-inline-start: -0.7rem;
  font-size: 1.05rem;
  font-weight: 650;
  background: none;
  box-shadow: none;
}

.scout-name:not(:hover, :focus) { border-color: transparent }
.scout > .row:first-child { --gap: 0.4rem 1rem }
.load { font-size: 0.88rem }

.day { display: flex; gap: min(2px, 0.15vw); height: 1.4rem }
.day i { flex: 1; border-radius: 3px }
.day-key i { width: 1rem; height: 1rem; border-radius: 3px }
[data-job="free"] { background: #8a97a626 }
[data-job="watch"] { background: color-mix(in srgb, var(--good) 38%, transparent) }
[data-job="watch"].past { background: var(--good) }
[data-job="missed"] { background: var(--red) }

[data-job="duty"] {
  background: repeating-linear-gradient(135deg, #8a97a688 0 3px, transparent 3px 6px);
}

.absences { --gap: 0.4rem }

.absence {
  display: inline-flex;
  align-items: center;
  padding-inline-start: 0.7rem;
  border-radius: 1rem;
  font-size: 0.85rem;
  background: var(--muted);
}

@media (width < 44rem) {
  .scout-name { flex: 1 0 55% }
  .scout > .row:first-child > label { order: 1 }
  .load { order: 2; flex-basis: 100% }
}
