.trays { display: grid; grid-template-columns: repeat(auto-fill, minmax(14rem, 1fr)); align-items: start; gap: 0.75rem }
.tray { display: grid; grid-template-columns: minmax(0, 1fr); gap: 0.5rem; padding: 0.75rem; border: 1px dashed var(--input); border-radius: var(--radius) }
.tray.grouped { border-color: transparent; background: color-mix(in oklab, var(--primary) 13%, var(--background)) }
.tray h2 { font: 600 0.9rem var(--font-sans) }
.tray-words { box-sizing: border-box; min-height: 3rem }
.word-card { display: flex; flex: 1; align-items: center; justify-content: space-between; min-width: 0; overflow-wrap: anywhere }
.moving { opacity: 0.4 }
