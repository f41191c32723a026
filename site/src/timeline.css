.track {
  position: relative;
  height: 2rem;
  background: repeating-linear-gradient(90deg, var(--border) 0 10px, transparent 0 18px) center / 100% 2px no-repeat;
}

.track > div { position: absolute; inset-block: 0; min-width: 2px }
.track > .bar-cooking, .track > .bar-good, .track > .bar-full { inset-block: 0.6rem }

.bar-cooking { border-radius: 4px 0 0 4px; background: repeating-linear-gradient(135deg, #e0930f 0 4px, var(--amber) 0 8px) }
.bar-good { border-radius: 0 4px 4px 0; background: light-dark(#2c8452, #4cb97c) }
.bar-window { border: 2px solid var(--window-edge); border-radius: 6px; background: var(--window-fill) }
.bar-full { border-radius: 4px; background: var(--foreground) }
.now { background: var(--primary) }

.legend { display: flex; flex-wrap: wrap; gap: 0.1rem 1rem; margin-top: 0.4rem; font-size: 0.85rem }
.legend i { display: inline-block; width: 0.8rem; height: 0.8rem; margin-inline-end: 0.35rem; border-radius: 3px; vertical-align: -0.1rem }
.legend .now { width: 2px; border-radius: 0 }
