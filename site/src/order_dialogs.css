/* It hangs from the top, so that the slider stays put when a warning makes it taller. */
.roomy { width: 52rem; margin-top: 1rem; padding: clamp(1rem, 3vw, 1.75rem) }
.columns { --column-width: 19rem }
.preview { --gap: 0.5rem }
.preview + .preview { padding-top: 1rem; border-top: 1px solid var(--border) }
