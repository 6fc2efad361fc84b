.forecast { display: flex; gap: 0.3rem }

.forecast.long { display: grid; grid-template-columns: repeat(6, minmax(0, 3.2rem)) }

.forecast li {
  flex: 0 1 3.2rem;
  display: grid;
  justify-items: center;
  padding: 0.45rem 0 0.2rem;
  border: 1px solid var(--line);
  border-radius: 10px;
  font-size: 1.05rem;
}

.forecast .past { opacity: 0.35 }
.forecast [aria-current="step"] { background: var(--water); color: var(--night); font-weight: 600 }

.shores { display: grid; gap: 0.7rem }
.shores li { display: grid; grid-template-columns: 1fr auto; align-items: center; gap: 0.2rem 0.5rem }
strong { display: flex; align-items: center; gap: 0.45rem; color: var(--boat, inherit); font-size: 1rem }
.village { padding-top: 0.6rem; border-top: 1px solid var(--line) }

/* These match the colors in fleet.stet. */
.boat-poppy { --boat: #ff7a66 }
.boat-saffron { --boat: #ffd24d }
.boat-heather { --boat: #d6a8ff }

.reading { justify-self: end; font-size: 1rem; font-weight: 600 }
small:not(.good) { color: var(--quiet) }
.previewing .reading, .previewing dd { color: var(--water) }

.gauge { grid-column: 1 / -1; position: relative; height: 8px; border-radius: 4px; background: rgb(0 0 0 / 0.35) }
.level { height: 100%; border-radius: 4px 0 0 4px; background: var(--water) }
.mark { position: absolute; inset: -3px 0; margin: auto; border: 2px solid var(--boat); border-radius: 4px }

@media (prefers-reduced-motion: no-preference) {
  .level { transition: width 0.3s }
}

.ledger { display: grid; grid-template-columns: repeat(3, 1fr); text-align: center }
.ledger div { position: relative; display: flex; flex-direction: column-reverse }
.ledger div::before { position: absolute; top: 0.3rem; left: -0.3rem; color: var(--quiet) }
.ledger div:nth-child(2)::before { content: "=" }
.ledger div:nth-child(3)::before { content: "+" }
dt { color: var(--quiet); font-size: 0.8rem; font-weight: 400 }
dd { font-size: 1.25rem; font-weight: 600 }
