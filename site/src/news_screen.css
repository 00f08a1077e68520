.news { padding: 0; overflow: hidden; list-style: none }
.news li { display: grid; gap: 0.3rem; margin: 0; padding: 0.85rem 1.25rem 1rem }
.news li + li { border-top: 1px solid var(--border) }
.news h2 { font: 600 0.95rem var(--font-sans) }
.news h2 a { color: inherit; text-decoration-color: var(--input) }
.news .unread { box-shadow: inset 3px 0 var(--primary) }
.news li:not(.unread) p { color: var(--muted-foreground) }
