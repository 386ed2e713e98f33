.trays { display: grid; grid-template-columns: repeat(auto-fill, minmax(14rem, 1fr)); align-items: start; gap: 0.75rem }
.tray { display: grid; grid-template-columns: minmax(0, 1fr); gap: 0.5rem; padding: 0.75rem; border: 1px dashed var(--input); border-radius: var(--radius) }
.tray.grouped { border-color: transparent; background: color-mix(in oklab, var(--primary) 13%, var(--background)) }
.tray-heading { display: flex; margin: 0; align-items: center; justify-content: space-between }
.tray h2 { margin: 0; font: 600 0.9rem var(--font-sans) }
.tray-words { box-sizing: border-box; min-height: 3rem }
.word-card { display: flex; flex: 1; align-items: center; justify-content: space-between; min-width: 0; overflow-wrap: anywhere }
.moving { opacity: 0.4 }
.gone { visibility: hidden } /* It keeps its room, so that no tray moves during a drag. */
.tick { display: flex; align-items: center; gap: 0.5rem; min-width: 0; margin: 0; font-weight: normal }
.tick input { scroll-margin-top: 4rem }
.word-card .tick { flex: 1 }
.chosen-bar { position: sticky; top: 3.25rem; z-index: 1; display: flex; align-items: center; gap: 0.5rem; min-height: 3.25rem; background: var(--background) }
.chosen-bar p { flex: 1; max-width: none; margin: 0 }
