/* The sample's notice, and the first steps of a new tournament. */

.page-top {
  display: flex;
  flex-wrap: wrap;
  align-items: center;
  justify-content: space-between;
  gap: 0.6rem 1.5rem;
}

.page-top hgroup > * { margin: 0 }
.page-top hgroup p { color: var(--muted-foreground); font-size: 0.9rem }

.sample-notice {
  display: flex;
  align-items: center;
  gap: 1rem;
  padding: 0.45rem 0.45rem 0.45rem 0.9rem;
  font-size: 0.9rem;
  border-radius: 14px;
  background: color-mix(in srgb, var(--good) 13%, transparent);
}

@media (width < 44rem) { .sample-notice { flex: 1; justify-content: space-between } }
.sample-notice button { flex: none; background: var(--panel) }

.first-steps ol {
  display: grid;
  grid-template-columns: repeat(auto-fit, minmax(15rem, 1fr));
  gap: 1rem;
  margin: 0;
  padding: 0;
  list-style: none;
}

.first-steps li {
  display: grid;
  grid-template-columns: auto 1fr;
  align-content: start;
  gap: 0 0.6rem;
  margin: 0;
}

.first-steps svg { grid-row: span 2; width: 1.6rem; height: 1.6rem; color: var(--muted-foreground) }
.first-steps .done svg { color: var(--good) }
.first-steps a { font-weight: 600 }
.first-steps small { color: var(--muted-foreground) }
