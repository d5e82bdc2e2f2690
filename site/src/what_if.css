.what-if { margin-top: 0.75rem; padding: 0.7rem 1rem; border-radius: 0.75rem; background: var(--panel) }
.controls, .cost { display: flex; flex-wrap: wrap; align-items: center; gap: 0.4rem 1.75rem }

label { flex: 1 1 11.5rem; gap: 0.15rem; margin: 0; border-radius: 0.4rem; font-weight: 400 }
label b { color: var(--primary-text) }
.rest { flex: none; gap: 0.5rem }

.cost { column-gap: 0.5rem; min-height: 2.7rem; margin-top: 0.35rem }
.cost p { flex: 1 1 20rem }

@media (width < 40rem) { h2 { width: 100% } }
@media print { .what-if:has(.muted) { display: none } }
