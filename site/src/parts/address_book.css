.entry, .verdict { display: grid; justify-items: start; gap: 0.1rem }
.entry { white-space: normal }
.missing { color: var(--destructive) }
