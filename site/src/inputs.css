.inputs {
  display: grid;
  grid-template-columns: repeat(auto-fit, minmax(14.5rem, 1fr));
  gap: 0.5rem 1.5rem;
  margin-top: 0.5rem;
  padding: 0.7rem 0.5rem;
  border-radius: 0.75rem;
  background: var(--panel);
}

fieldset { display: block; min-width: 0; margin: 0; padding: 0; border: 0 }

legend {
  margin: 0;
  padding: 0 0.5rem;
  color: var(--muted-foreground);
  font-size: 0.72rem;
  font-weight: 700;
  letter-spacing: 0.08em;
  text-transform: uppercase;
}

.entry {
  display: grid;
  grid-template-columns: 1fr auto;
  align-items: center;
  gap: 0 0.4rem;
  margin-top: 2px;
  padding: 0.15rem 0.5rem;
  border-radius: 0.4rem;
}

label { font-weight: 400 }
.rest { display: flex; justify-content: space-between; padding-block: 0.35rem }
.amount { display: flex; align-items: baseline; gap: 0.3rem }
.date { display: flex; align-items: center }
.date button { width: 1.5rem; min-width: 0; height: 1.6rem; min-height: 0; padding: 0 }
.unit { width: 2.8rem; color: var(--muted-foreground); font-size: 0.8rem }

.amount input, [type="date"] {
  height: 1.6rem;
  min-height: 0;
  padding: 0 0.35rem;
  color: var(--primary-text);
  font-variant-numeric: tabular-nums;
  font-weight: 600;
}

.amount input { width: 3.3rem; text-align: right }
[type="date"] { width: 8.75rem }
[role="alert"] { grid-column: 1 / -1; color: var(--stress); font-size: 0.8rem }

@media screen and (width >= 60rem) {
  .inputs { position: sticky; top: 0.5rem; max-height: calc(100dvh - 1rem); overflow-y: auto }
}

@media (pointer: coarse) {
  .amount input, [type="date"] { height: 2.1rem }
}
