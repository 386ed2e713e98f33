.blank { display: grid; grid-template-columns: 2fr 3fr; gap: 0.75rem 2rem }
.blank:focus-within { border-color: var(--primary) }
.prompt { display: grid; align-content: start; gap: 0.25rem; overflow-wrap: anywhere }
.prompt h2 { font-size: 1.4rem }
.gain { font-size: 0.875em }

@media (width < 60rem) {
  .blank { grid-template-columns: 1fr }
}
