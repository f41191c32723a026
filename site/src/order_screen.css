.ordering { display: grid; grid-template-columns: minmax(0, 1fr); gap: 1.25rem 2rem; align-items: start }

@media (min-width: 56rem) {
  .ordering { grid-template: "when dishes" auto "basket dishes" 1fr / 25rem minmax(0, 1fr) }
  .when { grid-area: when }
  .dishes { grid-area: dishes }
  .basket { grid-area: basket }
}

.dishes { --gap: 0.6rem }

.tile {
  display: flex;
  align-items: center;
  gap: 0.9rem;
  width: 100%;
  padding: 0.7rem 1rem;
  border: 1px dashed var(--border);
  border-radius: var(--radius);
  color: var(--muted-foreground);
  filter: grayscale(1);
  transition: filter 0.2s, background-color 0.2s;
}

.tile.offered { border-style: solid; background: var(--card); color: inherit; filter: none; cursor: pointer }
.tile.offered:has(:checked) { border-color: var(--primary); box-shadow: 0 0 0 1px var(--primary) }
.tile input { flex: none; width: 1.4rem; height: 1.4rem; margin: 0 }
.facts { display: grid; text-align: end; white-space: nowrap }

.pick { display: grid; grid-template-columns: 1fr auto; column-gap: 1rem; overflow-wrap: anywhere }
.total { text-align: center }
.to-basket { position: sticky; bottom: 5.5rem; min-height: 3rem }
.basket { scroll-margin-top: 5rem }

@media (max-width: 30rem) {
  .tile { display: grid; grid-template-columns: minmax(0, 1fr) auto; gap: 0.1rem 0.75rem }
  .tile input { grid-area: 1 / 2 / 3 }
  .facts { display: flex; align-items: baseline; gap: 0.75rem; padding-inline-start: 3.75rem }
  .tile:not(.offered) .facts { display: none }
}
