.progress { display: flex; flex-wrap: wrap; align-items: center; gap: 0.4rem 1rem; max-width: none }
.progress progress { flex: 1 1 10rem; width: auto }

.plan { display: grid; gap: 0.6rem; align-content: start; color: inherit; text-decoration: none }
.plan:hover { border-color: var(--ring) }
.plan .progress { margin: 0; color: var(--muted-foreground) }

.clash { max-width: none }

.outlook { display: grid; gap: 0.75rem }
.outlook > p, .outlook > :global(ul) { margin: 0 }
.outlook :global(ul) { color: var(--foreground) }
.outlook :global(.badge) { color: var(--foreground); background: var(--card) }
