form { max-width: none }

.moods { display: flex; flex-flow: row wrap; gap: 0.5rem }
.moods label {
  padding: 0.4rem 0.8rem;
  border: 1px solid var(--border);
  border-radius: 2rem;
  cursor: pointer;
}
.moods label:has(:checked) { border-color: var(--ring); background: var(--selected) }

.notes { margin: 0; padding: 0; list-style: none }
.notes li {
  display: grid;
  grid-template-columns: auto minmax(0, 1fr) auto;
  gap: 0.75rem;
  align-items: start;
  padding-block: 0.8rem;
}
.notes li + li { border-top: 1px solid var(--border) }
