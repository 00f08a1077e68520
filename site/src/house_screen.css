form { max-width: none }
li { gap: 0.75rem; align-items: center }
li > * { align-self: center }

/* An address is all that tells newcomers apart, so it wraps, and the buttons give way to it. */
.who { flex: 1 1 11rem }
.who small { white-space: normal }
