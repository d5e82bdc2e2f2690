.chip {
  display: inline-block;
  width: auto;
  min-height: 0;
  padding: 0 0.2em;
  border-radius: 0.3rem;
  color: var(--foreground);
  font: inherit;
  font-variant-numeric: tabular-nums;
  font-weight: 600;
  line-height: 1.45;
  white-space: nowrap;
}

button.chip {
  cursor: pointer;
  text-decoration: underline dotted var(--track) 2px;
  text-underline-offset: 0.25em;
}

/* A finger that moves up or down still scrolls the page. */
.handle {
  color: var(--primary-text);
  cursor: ew-resize;
  text-decoration: underline dashed 1.5px;
  text-underline-offset: 0.25em;
  touch-action: pan-y;
  user-select: none;
}

.handle:hover, .handle:active { box-shadow: 0 0 0 1.5px var(--water) }
