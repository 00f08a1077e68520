form { max-width: none }
li { gap: 0.75rem; align-items: center }
li > * { align-self: center }
