/* A rail runs down the side. It's blue beside a trial, and dashed beside the days to come. */
.stretches { display: grid; gap: 4px; margin: 0; padding: 0; list-style: none }
.stretches li {
  display: grid;
  gap: 0.3rem;
  padding: 0.85rem 1.1rem;
  border-inline-start: 4px solid var(--input);
  font-size: 0.875rem;
}
.stretches .tried { border-color: var(--trial) }
.stretches .ahead { border-inline-start-style: dashed }
.stretches .current {
  border-radius: 0 var(--radius) var(--radius) 0;
  background: var(--card);
  box-shadow: 0 0 0 1px var(--border);
}
.stretches .current .wording { font-size: 1.35rem }
.stretches li:not(.current) .wording { color: var(--muted-foreground) }
