.balance { max-height: 46rem; margin: 0.75rem 0 0; border-radius: 0.75rem; background: var(--background) }
.accounts :global(td) { height: auto; padding-block: 0.3rem }
.accounts :global(td:last-child) { font-weight: 600 }

@media print { .balance { max-height: none } }
