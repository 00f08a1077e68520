/* On a phone the decision comes between the wording and the notes. Otherwise it's beside both. */
@media (width >= 56rem) {
  .trial { grid-template-rows: auto 1fr }
  .trial > aside { grid-row: span 2 }
}

.proposed { font-size: 1.55rem; line-height: 1.35 }
.eyebrow:not(:first-child) { margin-top: 0.9rem }
section, .progress-report { gap: 0.5rem }
.more-days { display: grid; gap: 0.5rem; margin: 0; padding: 0; list-style: none }
.more-days li { margin: 0 }
aside > :global(:is(button, .button)) { width: 100% }
