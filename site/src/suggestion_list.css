.suggestions > * { margin: 0 }
.suggestions { display: grid; grid-template-columns: minmax(0, 1fr); gap: 0.5rem; padding: 0.75rem }
.suggestions h2 { display: flex; align-items: center; gap: 0.4rem; margin: 0; font: 600 0.9rem var(--font-sans) }
.suggestion { display: flex; align-items: center; gap: 0.75rem }
.suggestion p { flex: 1; min-width: 0; max-width: none; margin: 0; overflow-wrap: anywhere }
