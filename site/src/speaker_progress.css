.tally { display: flex; flex-wrap: wrap; align-items: center; gap: 0.25rem 0.5rem; color: var(--muted-foreground); font-size: 0.875em }
progress { display: block; width: 100%; margin-block: 0.375rem }
