.verdict {
  position: sticky;
  top: 0;
  z-index: 5;
  display: flex;
  flex-wrap: wrap;
  align-items: baseline;
  gap: 0 1rem;
  margin-inline: -0.75rem;
  padding: 0.5rem 0.75rem;
  background: var(--paper);
  box-shadow: 0 6px 5px -1px var(--paper);
}

h2 {
  font-size: min(6vw, 1.1rem + 1.85vw, 2.6rem);
  font-weight: 400;
  line-height: 1.2;
}

.failing h2 { color: var(--stress) }
.when:not(.danger) { color: var(--muted-foreground) }

/* It keeps its height, so that the page doesn't jump when a drag turns a date into a failure. */
.reason { min-height: 3.4rem; margin-block: 0.25rem 0.9rem; line-height: 1.8 }

.remedies { display: flex; flex-wrap: wrap; align-items: center; gap: 0.25rem 0.5rem }

@media (width < 60rem) {
  .verdict, .reason { order: -2 }
  .verdict { flex-direction: column }
}
