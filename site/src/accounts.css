.balance { margin: 0.75rem 0 0; border-radius: 0.75rem; background: var(--background) }
.accounts :global(td) { height: 2rem; padding-block: 0 }
.accounts :global(td:last-child) { font-weight: 600 }
