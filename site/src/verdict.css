.verdict { display: flex; gap: 0.5rem; font-weight: 600 }
.verdict :global(svg) { flex: none; margin-top: 0.2rem }
