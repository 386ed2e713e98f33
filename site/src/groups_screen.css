.workbench { display: grid; align-items: start; gap: 1rem 2rem }
.has-meanings { grid-template-columns: 14rem minmax(0, 1fr) }
.side-list { display: grid; grid-template-columns: minmax(0, 1fr); justify-items: start; gap: 0.5rem }
nav { display: grid; width: 100%; max-height: 75dvh; overflow: auto }
nav a { display: flex; align-items: center; justify-content: space-between; gap: 0.5rem; padding: 0.4rem 0.75rem; border-radius: var(--radius); color: inherit; text-decoration: none }
nav a:is(:hover, [aria-current]) { background: var(--muted) }
nav a[aria-current] { font-weight: 600 }
.gloss { flex: 1 }
.suggested { display: flex; color: var(--primary-text) }

@media (width < 48rem) {
  .has-meanings { grid-template-columns: minmax(0, 1fr) }
  nav { display: flex; white-space: nowrap }
}
