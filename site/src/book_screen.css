.day-picker { --gap: 0.35rem; flex-wrap: nowrap }
.day-picker input { width: auto }

.chapters, .stack.margin { gap: 1.75rem }

/* What's about to lapse is above the book, or heads the margin where there's room for one. */
@media (width >= 56rem) {
  .with-aside:has(.lapsing) { grid-template-rows: auto 1fr; row-gap: 1.75rem }
  .lapsing + .chapters { grid-area: 1 / 1 / span 2 }
}

.alert { max-width: none }
.margin > div { gap: 0.5rem }
.chapter > h2 {
  display: flex;
  gap: 0.5rem;
  align-items: center;
  margin-bottom: 0.7rem;
  color: var(--primary-text);
}
.chapter > .card { padding: 0; overflow: hidden }

.rule { display: grid; gap: 0.45rem; padding: 1rem 1.25rem 1.15rem; break-inside: avoid }
.rule + .rule { border-top: 1px solid var(--border) }
.rule.tried { box-shadow: inset 3px 0 var(--trial) }
.rule h3 { font: 600 0.95rem var(--font-sans) }
.rule .button { color: var(--muted-foreground) }
.rule h3 a { color: inherit; text-decoration-color: var(--input) }

.slip {
  display: grid;
  gap: 0.5rem;
  margin-top: 0.4rem;
  padding: 0.75rem 0.9rem;
  border-radius: var(--radius);
  background: var(--trial-soft);
  font-size: 0.875rem;
}
.slip :is(strong, a) { color: var(--trial) }
.previous { color: var(--muted-foreground) }

.absent { display: flex; flex-wrap: wrap; gap: 0.2rem 0.75rem; font-size: 0.875rem }

/* On paper, the book is a sheet for the fridge. */
@media print {
  aside, .day-picker, .end { display: none }
}
