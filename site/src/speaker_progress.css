.tally { display: flex; flex-wrap: wrap; align-items: center; gap: 0.25rem 0.5rem; color: var(--muted-foreground); font-size: 0.875em }
progress { display: block; width: 100%; margin-block: 0.375rem }
details { border: 0; font-size: 0.875em }

/* Its height cuts a row in two, which shows that there's more to scroll to. */
.meanings-left { display: flex; flex-wrap: wrap; gap: 0.25rem; max-height: 13rem; padding: 0; overflow: auto; list-style: none }
.meanings-left li { margin: 0; padding: 0.125rem 0.5rem; border-radius: 6px; background: var(--muted); line-height: 1.25rem }
