.speaker { display: grid; grid-template-columns: auto minmax(0, 1fr) auto; row-gap: 0 }
.under-name { grid-column: 2 / -1 }
