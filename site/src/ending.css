.ending {
  grid-area: stage;
  place-self: start center;
  position: relative;
  display: flex;
  align-items: center;
  gap: 1.25rem;
  /* This leaves room for the buttons that turn the map. */
  margin-left: 3.5rem;
  padding: 0.8rem 1.1rem;
  border: 1px solid var(--bad);
  border-radius: 14px;
  background: rgb(20 27 43 / 0.93);
  box-shadow: 0 0.75rem 2rem rgb(0 0 0 / 0.35);
}

.won { border-color: var(--gold) }
h2 { font-size: 1.45rem; font-weight: 500 }
p { color: var(--quiet) }
button { flex: none }

/* On a phone, the card covers the crater's story in place of its lakes. */
@media (width < 52rem) {
  .ending { grid-area: intro; place-self: stretch; margin: 0; justify-content: space-between; background: var(--night) }
}

@media (prefers-reduced-motion: no-preference) {
  .ending { animation: arrive 0.35s ease-out }
}

@keyframes arrive {
  from { opacity: 0; translate: 0 -1rem }
}
