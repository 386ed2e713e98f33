.word-form { display: grid; grid-template-columns: 1fr 1fr; align-items: start; gap: 0.5rem; max-width: none }
.choices { display: flex; justify-content: end; gap: 0.5rem }

:global(dialog) .word-form { grid-template-columns: 1fr }

@media (width < 48rem) {
  .word-form { grid-template-columns: 1fr }
  .choices > * { flex: 1 }
}
