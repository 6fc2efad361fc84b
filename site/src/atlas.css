.atlas { width: min(60rem, 100vw - 1.5rem); max-width: none }

.islands {
  display: grid;
  grid-template-columns: repeat(auto-fill, minmax(min(10rem, 45%), 1fr));
  gap: 0.6rem;
  margin-top: 1rem;
}

header:has(h3), header:has(h3) + p { margin-top: 1rem }
h3 { font-size: 1.3rem; font-weight: 500; font-family: var(--font-heading) }

.island { display: grid; grid-template: 1fr auto / minmax(0, 1fr); border-radius: 14px; background: #22324a }
.island .row { --gap: 0; justify-content: center; padding-bottom: 0.3rem }

.island > button {
  display: grid;
  place-items: center;
  align-content: start;
  gap: 0.1rem;
  padding: 0.4rem;
  border: 1px solid transparent;
  border-radius: 14px;
  text-align: center;
  white-space: normal;
  overflow-wrap: anywhere;
}

.island > button:hover { background: #2e4560 }
.island > [aria-current="true"] { border-color: var(--gold) }
canvas { width: 100%; height: auto }
small:not(.good) { color: var(--quiet) }
