.entry, .verdict { display: grid; justify-items: start; gap: 0.1rem }
.entry { white-space: normal }
.missing { color: var(--destructive) }
.cell { display: flex; align-items: center; gap: 0.25rem }
.cell button { flex: none; color: var(--muted-foreground) }
