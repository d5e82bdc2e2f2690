header { display: flex; flex-wrap: wrap; align-items: center; justify-content: space-between }
.rounds { display: flex; align-items: center; gap: 0.25rem; font-variant-numeric: tabular-nums }

.slice {
  --sky-height: 58px;
  --tube-height: 9.5rem;
  --soil-padding: 0.6rem;
  --gutter: 4.25rem;

  position: relative;
  padding-right: var(--gutter);
  overflow-x: clip;
}

.strips { display: flex }

.gauge {
  --earth: #76593b;

  container-type: inline-size;
  display: flex;
  flex: 1;
  flex-direction: column;
  align-items: center;
  justify-content: start;
  gap: 0;
  min-width: 0;
  padding: 0;
  border-radius: 0;
  background: none;
  cursor: pointer;
  font-size: 0.75rem;
  font-variant-numeric: tabular-nums;
  line-height: 1.6;
  outline-offset: -2px;
  white-space: nowrap;
}

.gauge:nth-child(even) { --earth: #7d5f40 }
.gauge:hover { --earth: #8b6b48 }
.gauge[aria-checked="true"] { z-index: 1 }
.sky { position: relative; width: 100%; height: var(--sky-height) }

.soil {
  width: 100%;
  padding-block: var(--soil-padding);
  background: linear-gradient(#493523, var(--earth) 40%);
}

.tube {
  position: relative;
  display: block;
  width: min(60%, 1.1rem);
  height: var(--tube-height);
  margin-inline: auto;
  overflow: hidden;
  border-radius: 0.35rem;
  background: light-dark(#f6efdd, #221c15);
}

[aria-checked="true"] .tube { box-shadow: 0 0 0 2px #ffd95e }
.tube > span { position: absolute; inset: auto 0 0 }
.water { background: var(--water) }
.refill { background: repeating-linear-gradient(135deg, #4a9fd488 0 2px, #4a9fd422 2px 5px) }
.deficit { background: #ec6334 }
.planned { border-top: 2px solid var(--foreground) }

.left { width: 100%; margin-top: -0.3rem; background: var(--earth); color: white; text-align: center }
.short .left { background: #a8350f; font-weight: 700 }
.strip-number { min-width: 1.6em; margin-top: 0.25rem; border-radius: 1em; font-weight: 700; text-align: center }
[aria-checked="true"] .strip-number { background: var(--foreground); color: var(--paper) }
.day { color: var(--muted-foreground) }
.short { color: var(--stress) }

/* This still shows on a strip that's too narrow to say "No set". */
.missed .soil, .unreached { background: repeating-linear-gradient(135deg, #8b6b48 0 4px, #493523 4px 7px) }

/* Narrow strips drop their labels. The readout still gives them for the chosen strip. */
@container (width < 2.6rem) { .day { font-size: 0 } }
@container (width < 2rem) { .left { font-size: 0 } }

@container (width < 1.15rem) {
  :not([aria-checked="true"], :nth-child(5n)) > .strip-number { opacity: 0 }
}

.levels {
  position: absolute;
  inset: calc(var(--sky-height) + var(--soil-padding)) var(--gutter) auto 0;
  z-index: 2;
  height: var(--tube-height);
  font-size: 0.75rem;
  line-height: 1.15;
  pointer-events: none;
}

.levels p { position: absolute; width: 100% }
.levels span { position: absolute; top: -0.6em; left: calc(100% + 0.5rem); white-space: nowrap }
.levels b { display: block }
.full span { top: -1.35em }
.stress-line { border-top: 1.5px dashed #ffb08f; color: var(--stress) }

.legend {
  display: flex;
  flex-wrap: wrap;
  gap: 0 1.1rem;
  margin: 0.4rem 0;
  padding: 0;
  color: var(--muted-foreground);
  font-size: 0.8rem;
}

.legend li { display: flex; align-items: center; gap: 0.35rem; margin: 0 }
.legend span { width: 0.75rem; height: 0.75rem; border-radius: 3px }
.legend .planned { height: 0; border-radius: 0 }
.legend button { color: var(--stress); font-size: inherit; text-decoration: underline }
.readout { line-height: 1.7 }
.account span { display: inline-block; white-space: pre }

@media (prefers-reduced-motion: no-preference) {
  .tube > span, .stress-line { transition: height 200ms, bottom 200ms }
}
