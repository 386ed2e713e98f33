.letters { display: flex; align-self: center; gap: 2px }
.letters button { min-width: 2rem; padding-inline: 0; border: 1px solid var(--border); font: 1.05rem var(--font-heading) }

@media (width < 48rem) {
  .letters > * { flex: 1 }
}
