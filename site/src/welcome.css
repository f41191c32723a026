.welcome {
  display: grid;
  grid-template-columns: minmax(0, 1fr);
  gap: 1.5rem 4rem;
  align-content: center;
  max-width: 62rem;
  min-height: 100dvh;
  margin-inline: auto;
  padding: 1rem;
}

.road-sign { padding: 1.75rem }
.road-sign h1 { margin-block: 0.25rem 0.5rem; color: inherit; font-size: clamp(1.8rem, 5vw, 2.75rem) }
.next-exit { font-weight: 700; letter-spacing: 0.12em; text-transform: uppercase; color: var(--amber) }

.stretch {
  min-width: max-content;
  padding: 0.25rem 0.6rem;
  border: 2px solid var(--window-edge);
  border-radius: 8px;
  background: var(--window-fill);
  font-size: 1.25rem;
}

@media (min-width: 56rem) {
  .welcome { grid-template-columns: minmax(0, 1fr) 24rem }
  .form { grid-area: 1 / 2 / 3; align-self: center }
}
