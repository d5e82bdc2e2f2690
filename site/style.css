@import "stet/look";

@palette { color: #1f6f9f; gray: warm }

:root {
  --font-heading: "Iowan Old Style", Charter, Georgia, "Liberation Serif", serif;

  --paper: light-dark(#faf6ec, #1b1a17);
  --panel: light-dark(#f2ecdc, #262420);
  --rule: light-dark(#e0d7c1, #3a372f);
  --track: light-dark(#c4b898, #5a5548);
  --water: light-dark(#2c7fb3, #4a9fd4);
  --lamp: light-dark(#ffd95e, #66500c);
  --lamp-dim: light-dark(#fcecae, #3f3516);
  --lamp-edge: light-dark(#a87900, #e5b93a);
  --stress: light-dark(#b23a17, #ff9770);
  --stress-wash: light-dark(#fbe9de, #38231b);
}

body { background: var(--paper) }

h1, h2, p { margin: 0 }
h1, h2 { font-family: var(--font-heading); letter-spacing: 0 }
h2 { font-size: 1.35rem; font-weight: 600 }

[data-glow] { transition: background-color 120ms, box-shadow 120ms }
[data-glow="touched"] { box-shadow: 0 0 0 2px var(--lamp-edge) }
[data-glow="source"] { background: var(--lamp); box-shadow: 0 2px var(--lamp-edge) }
[data-glow="earlier_source"] { background: var(--lamp-dim) }

input[type="range"] {
  grid-column: 1 / -1;
  width: 100%;
  height: 1.55rem;
  min-height: 0;
  margin: -0.2rem 0;
  cursor: ew-resize;

  @media (pointer: coarse) { height: 2.3rem }
}

.page {
  display: grid;
  grid-template-columns: 18.5rem minmax(0, 1fr);
  align-items: start;
  gap: 0.5rem 2rem;
  max-width: 86rem;
  margin-inline: auto;
  padding: 0 1.5rem 4rem;
}

.masthead {
  grid-column: 1 / -1;
  display: flex;
  flex-wrap: wrap;
  align-items: baseline;
  gap: 0.35rem 1rem;
  padding-block: 0.75rem 0.6rem;
  border-bottom: 1px solid var(--rule);
}

.masthead h1 { font-size: 1.4rem; font-style: italic; font-weight: 600 }
.masthead p { margin-inline-end: auto; color: var(--muted-foreground) }

main > section + section { margin-top: 2.25rem }

.assumptions ul {
  display: grid;
  grid-template-columns: repeat(auto-fit, minmax(min(100%, 17rem), 1fr));
  gap: 1rem 2rem;
  margin: 0.75rem 0 0;
  padding: 0;
  color: var(--muted-foreground);
  list-style: none;
}

.assumptions li { margin: 0 }
.assumptions strong { color: var(--foreground) }

/* In one column, the inputs come between the gauges and the working. */
@media (width < 60rem) {
  .page { display: flex; flex-direction: column; align-items: stretch; padding-inline: 0.75rem }
  .masthead { order: -3 }
  .field { order: -1 }
  h2 { font-size: 1.15rem }
  main { display: contents }
}

/* Whatever takes the focus has to come clear of the date, which stays at the top. */
html { scroll-padding-top: 5.5rem }

@media print { .page { print-color-adjust: exact } }
