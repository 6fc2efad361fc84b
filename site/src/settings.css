.name { width: 100%; font: 500 1.4rem var(--font-heading) }
.marks { display: grid; grid-template-columns: repeat(3, minmax(0, 1fr)); gap: 0.5rem }
.rains { display: grid; grid-template-columns: repeat(6, minmax(0, 1fr)); gap: 0.25rem }
.rains input { min-width: 0; padding-inline: 0; text-align: center }
.row { --gap: 0.25rem; margin-top: 0.4rem }
.faults { display: grid; gap: 0.3rem }
p { color: var(--quiet) }
