.atlas { width: min(60rem, 100vw - 1.5rem); max-width: none }

.islands {
  display: grid;
  grid-template-columns: repeat(auto-fill, minmax(min(10rem, 45%), 1fr));
  gap: 0.6rem;
  margin-top: 1rem;
}

.islands button {
  display: grid;
  justify-items: center;
  gap: 0.1rem;
  padding: 0.4rem 0.4rem 0.7rem;
  border: 1px solid transparent;
  border-radius: 14px;
  background: #22324a;
}

.islands button:hover { background: #2e4560 }
.islands [aria-current="true"] { border-color: var(--gold) }
canvas { width: 100%; height: auto }
small:not(.good) { color: var(--quiet) }
