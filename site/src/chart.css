.plot {
  position: relative;
  height: 10rem;
  margin: 1rem 2rem 5.5rem 0;
  border-block: 1px solid var(--rule);
  font-size: 0.75rem;
}

svg { display: block; width: 100%; height: 100%; overflow: visible }
polygon { fill: var(--water); opacity: 0.16 }

polyline {
  fill: none;
  stroke: var(--water);
  stroke-linejoin: round;
  stroke-width: 2;
  vector-effect: non-scaling-stroke;
}

.dry-days {
  position: absolute;
  inset: 0 0 0 auto;
  background: repeating-linear-gradient(135deg, var(--track) 0 1px, transparent 1px 6px);
  color: var(--muted-foreground);
}

.dry-days span { position: absolute; right: 0; bottom: 100%; white-space: nowrap }

.stress, .marker { position: absolute; bottom: 0 }
.stress { width: 100%; padding-left: 0.4rem; border-top: 1.5px dashed; color: var(--stress) }
.marker { border-left: 1px solid var(--track) }

/* Each visit is as wide as its wait, which puts its caption under its marker if there's room. */
.visits { display: flex; padding-top: 0.25rem }
.visit { display: flex; justify-content: end; min-width: 4.5rem; color: var(--primary-text) }
.visit:first-child { min-width: 0 }
.visit.short { color: var(--stress) }

.marker::before {
  content: "";
  position: absolute;
  top: -4px;
  left: -5px;
  width: 9px;
  height: 9px;
  border-radius: 50%;
  background: currentColor;
}

.caption {
  line-height: 1.35;
  text-align: center;
  translate: 50%;
  white-space: nowrap;
}

/* The first visit can be at the very start, and its label needs room there. */
@media (width < 60rem) { .plot { margin-inline: 1.25rem } }
