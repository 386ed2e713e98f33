.word-form { display: grid; grid-template-columns: 1fr 1fr; align-items: start; gap: 0.5rem; max-width: none }
.letters { display: flex; align-self: center; gap: 2px }
.letters button { min-width: 2rem; padding-inline: 0; border: 1px solid var(--border); font: 1.05rem var(--font-heading) }
.choices { display: flex; justify-content: end; gap: 0.5rem }

:global(dialog) .word-form { grid-template-columns: 1fr }

@media (width < 48rem) {
  .word-form { grid-template-columns: 1fr }
  .letters > *, .choices > * { flex: 1 }
}
