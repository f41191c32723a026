li { align-items: center }
li :global(small) { color: var(--destructive); font-size: 1rem; font-weight: 600 }
.total { font-size: 1.15rem; font-weight: 700 }
