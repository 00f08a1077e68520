.card-link {
  position: relative;
  display: grid;
  gap: 0.5rem;
  align-content: start;
  padding: 1rem;
  font-size: 0.875rem;
}
.card-link:hover { border-color: var(--input) }
.card-link.urgent { border-color: var(--warning-mark); --trial: var(--warning-mark) }

h3 { font: 600 0.95rem var(--font-sans) }
h3 a { color: inherit; text-decoration: none }
h3 a::after { content: ""; position: absolute; inset: 0 }

.wording {
  display: -webkit-box;
  overflow: hidden;
  font-size: 1.05rem;
  line-height: 1.35;
  -webkit-box-orient: vertical;
  -webkit-line-clamp: 4;
}
.outlook { font-weight: 600 }
.urgent .outlook { color: var(--warning) }
