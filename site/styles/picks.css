/* The pick list. */

.picks { display: grid; grid-template-columns: minmax(0, 1fr); gap: 0.9rem; counter-reset: place }
.picks > header { display: flex; flex-wrap: wrap; align-items: center; gap: 0.5rem }
.picks section { gap: 0.5rem; outline: none }
.picks hgroup > * { margin: 0 }
.picks hgroup p { color: var(--muted-foreground); font-size: 0.85rem }
.picks :is(ol, ul) { gap: 0; margin: 0; padding: 0; list-style: none }

.next-pick { margin-inline-end: auto; line-height: 2.4rem; height: 2.4rem }
.next-pick b { color: var(--good); font-size: 1.9rem }

.picks li {
  margin: 0;
  padding: 0.5rem 0;
  border: 0;
  border-top: 1px solid var(--border);
  border-radius: 0;
  background: var(--panel);
}

.pick {
  display: grid;
  flex: 1;
  grid-template-columns: 1.6rem 4rem 18.5rem minmax(0, 1fr) auto;
  align-items: center;
  gap: 0.3rem 0.5rem;
  min-width: 0;
  counter-increment: place;
}

.pick::before { content: counter(place); color: var(--muted-foreground); font-size: 0.85rem }
.pick .robot-link { justify-self: start; font-size: 1.15rem }
.pick s { text-decoration-thickness: 2px }
.pick small, .pick:has(s), .pick s { color: var(--muted-foreground) }

.merit { display: flex; flex-wrap: wrap; align-items: center; gap: 0 0.5rem }
.score { font-size: 1.15rem }
.notes { font-size: 0.88rem; overflow-wrap: anywhere }

.pick-buttons { display: flex; gap: 0.3rem }
.pick-buttons button { padding-inline: 0.6rem; font-size: 0.85rem }

.pick-buttons [aria-pressed="true"] {
  border-color: transparent;
  background: var(--foreground);
  color: var(--panel);
}

/* The next pick stays under the top bar, and a row that gets the focus is scrolled clear of both. */
@media screen {
  .picks > header { position: sticky; top: 3.25rem; z-index: 2; padding-block: 0.5rem }
  .picks section :is(li, button) { scroll-margin-top: 8rem }
}

/* The top bar is taller once it holds links for a finger, as on a phone that's turned on its side. */
@media screen and (pointer: coarse) and (width > 48rem) {
  .picks > header { top: 4rem }
}

@media screen and (width < 62rem) {
  .pick { grid-template-columns: 1.3rem 3.8rem minmax(0, 1fr) }
  .pick :is(.notes, .pick-buttons) { grid-column: 1 / -1 }
  .notes:not(:has(p)) { display: none }
  .pick-buttons button { flex: auto; max-width: 9rem }
}

@media print {
  .picks button:not(.robot-link), .pick-buttons, .picks hgroup p, .picks .no-picks { display: none }
  .page:has(.picks) :is(.sample-notice, .first-steps) { display: none }
  .picks, .picks .panel { display: block; padding: 0.4rem 0; border: 0 }
  .picks hgroup { break-after: avoid }
  .picks li { padding-block: 0.25rem; break-inside: avoid }
  .pick { grid-template-columns: 1.4rem 3.8rem 17.5rem minmax(0, 1fr) }
  .pick .robot-link { text-decoration: none }
}
