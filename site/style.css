@import "stet/look";

@palette { color: #b8321f; gray: warm }

:root {
  --font-size: 16px;
  --font-heading: Rockwell, "Roboto Slab", Georgia, "DejaVu Serif", serif;
  --amber: #f7c65a;
  --sign-green: #14603c;
  --window-edge: light-dark(#2f62b5, #7fa9f0);
  --window-fill: #4f86e033;
  --radius: 0.7rem;
  --spacing: 4.75px;  /* It's used with a thumb in a cab, and with wet hands in a kitchen. */
}

.brand { min-width: 0; font-family: var(--font-heading) }
.brand span { overflow: hidden; text-overflow: ellipsis; white-space: nowrap }
.account-link { color: inherit; text-decoration: none }
/* A cook's five links leave no room for names on a tablet that's upright. */
@media (40rem < width < 60rem) {
  .shell > header:has(nav a:nth-child(5)) :is(.brand span, .wide-only) { display: none }
}

button.large { width: 100%; min-height: 3rem; font-size: 1.05rem; font-weight: 700 }
.wraps { white-space: normal; overflow-wrap: anywhere }
/* Stet's message can quote what another cook typed, which could swap the two buttons after it. So
   it has a box of its own, and catalogs/en.json puts the quotation last. */
.field-error:has(button) > :first-child { display: block }
.pairs { display: grid; grid-template-columns: repeat(2, minmax(0, 1fr)); gap: 1rem; align-items: start }

.road-sign {
  padding: 1rem 1.25rem;
  border-radius: var(--radius);
  outline: 2px solid #fff;
  outline-offset: -6px;
  background: var(--sign-green);
  color: #fff;
}

.sign-in { width: 100%; max-width: 24rem; margin-inline: auto }
.sign-in button { width: 100% }
.signed-out { visibility: hidden }
.sign-in-again { width: 26rem; border: 0; background: none; box-shadow: none }
.sign-in-again[open] { display: grid; gap: 1rem }
.sign-in-again > .row { order: -1 }
.sign-in-again::backdrop { background: var(--background) }
fieldset[name=code] { display: contents }
