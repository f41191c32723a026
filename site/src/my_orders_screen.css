.stop {
  display: grid;
  grid-template-columns: minmax(0, 1fr);
  gap: 1rem;
  padding: 1rem;
  border: 1px solid var(--border);
  border-radius: calc(var(--radius) * 1.6);
  background: var(--card);
}

.stop > * { margin: 0 }
.road-sign { display: flex; flex-wrap: wrap; align-items: end; justify-content: space-between; gap: 0 1rem }
.road-sign :is(h2, p) { margin: 0; color: inherit }
.road-sign h2 { font-size: 1.5rem }
.pairs { gap: 0.6rem }
.pairs button { padding-inline: 0 }
.order { --gap: 0.7rem; padding-top: 1rem; border-top: 1px solid var(--border) }
