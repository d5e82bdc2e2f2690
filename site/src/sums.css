.working {
  display: grid;
  grid-template-columns: repeat(auto-fit, minmax(min(100%, 24rem), 1fr));
  gap: 0.75rem 2rem;
}

.hint { grid-column: 1 / -1; color: var(--muted-foreground) }

ol { margin: 0.5rem 0 0; padding: 0; list-style: none }

li {
  position: relative;
  margin: 0;
  padding: 0.5rem 0.25rem 0.5rem 2rem;
  border-top: 1px solid var(--rule);
  outline: none;
  scroll-margin-top: 40vh;
}

.step-number {
  position: absolute;
  left: 0.35rem;
  color: var(--muted-foreground);
  font-family: var(--font-heading);
  line-height: 1.5rem;
}

.sentence { font: 1.05rem / 1.5rem var(--font-heading) }
.sum { color: var(--muted-foreground); line-height: 1.9 }
.outcome { display: inline-block; white-space: pre }

.fails { background: var(--stress-wash); box-shadow: inset 3px 0 var(--stress) }
.problem, .fails .step-number { color: var(--stress) }
