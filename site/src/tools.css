.tools { display: grid; gap: 0.4rem; padding: 0.6rem; border-radius: 14px; background: var(--panel) }
.kinds { display: grid; grid-template-columns: repeat(4, minmax(0, 1fr)); gap: 0.2rem }
.choices { display: grid; grid-auto-flow: column; grid-auto-columns: minmax(0, 1fr); gap: 0.1rem }
button { min-width: 0; padding-inline: 0 }
button[aria-pressed="true"] { background: var(--gold); color: var(--night) }

/* This keeps one height for every tool, so that choosing one shifts nothing. */
.setting { display: grid; align-content: start; gap: 0.2rem; height: 4.4rem; padding-top: 0.4rem; border-top: 1px solid var(--line) }
small { padding-inline: 0.3rem; color: var(--quiet) }
