.chart { display: grid; grid-template-columns: minmax(0, 1fr); gap: 0.35rem 1rem; align-items: center }
.hours { display: grid; grid-auto-columns: 1fr; grid-auto-flow: column; grid-column: -2; font-size: 0.8rem }
.hours span { padding-left: 0.35rem; border-left: 1px solid var(--muted-foreground) }
.who { margin: 0; overflow: hidden; text-overflow: ellipsis; white-space: nowrap }

@media (min-width: 48rem) {
  .chart { grid-template-columns: 18rem minmax(0, 1fr) }
}
