.gaps { display: grid; grid-template-columns: repeat(auto-fill, minmax(min(22rem, 100%), 1fr)); gap: 1rem }
.gap { padding: 1rem 1rem 0.25rem }
.gap .list { margin-top: 0.25rem }
.gap button { flex: none }
.gap:has(.below-minimum) { border-color: var(--destructive) }
.below-minimum { margin-top: 0.5rem; font-weight: 600 }
