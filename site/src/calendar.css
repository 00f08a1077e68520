.calendar {
  display: grid;
  grid-template-columns: 9rem minmax(0, 1fr);
  column-gap: 1rem;
  align-items: center;
  font-size: 0.85rem;
}
@media (width < 40rem) {
  .calendar { grid-template-columns: minmax(0, 1fr) }
}

.lane { display: grid; grid-template-columns: repeat(35, minmax(0, 1fr)) }
.weeks span {
  grid-column: span 7;
  padding: 0 0.4rem 0.4rem;
  border-inline-start: 1px solid var(--border);
  color: var(--muted-foreground);
}
.days {
  align-self: stretch;
  min-height: 2.6rem;
  background: linear-gradient(to right, var(--border) 1px, transparent 1px) 0 0 / 20% 100%;
}
.days > * { grid-row: 1 }

.bar {
  align-self: center;
  height: 1.75rem;
  overflow: hidden;
  border-radius: 6px;
  background: var(--trial);
  color: var(--card);
  line-height: 1.75rem;
  text-decoration: none;
  text-indent: 0.5rem;
  text-overflow: ellipsis;
  white-space: nowrap;
}
.bar.about_to_lapse { background: var(--warning) }
.bar.booked {
  background: var(--trial-soft);
  box-shadow: inset 0 0 0 1px var(--trial);
  color: var(--trial);
}

.today { background: color-mix(in srgb, var(--ring) 14%, transparent); order: -1 }
.today-label {
  justify-self: center;
  color: var(--primary-text);
  font-weight: 600;
  white-space: nowrap;
}
