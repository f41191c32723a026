.ticket {
  display: grid;
  grid-template-columns: minmax(0, 1fr);
  gap: 0.6rem;
  padding: 0 0.9rem 0.9rem;
  overflow: clip;
  border: 1px solid var(--border);
  border-radius: var(--radius);
  background: var(--card);
  overflow-wrap: anywhere;
}

.ticket > * { margin: 0 }
.ticket > button { width: 100%; min-height: 2.75rem; font-weight: 700 }

.ticket > .headline {
  display: flex;
  flex-wrap: wrap;
  align-items: baseline;
  justify-content: space-between;
  column-gap: 0.75rem;
  margin-inline: -0.9rem;
  padding: 0.55rem 0.9rem;
  background: var(--muted);
}

.headline strong { font-size: 1.15rem }
.due > .headline { background: #b8321f; color: #fff }
.stage-cooking > .headline { background: var(--amber); color: #2b1d00 }
.stage-ready > .headline { background: var(--sign-green); color: #fff }
.stage-past_its_best > .headline { background: #4a4440; color: #fff }

.whereabouts { display: flex; gap: 0.5rem }
.whereabouts :global(svg) { flex: none; margin-top: 0.2rem }
.whereabouts small { display: block }
.note { font-style: italic }
.trouble, .early, .stop-total { font-weight: 600 }
