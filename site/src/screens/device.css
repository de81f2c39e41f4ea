.facts {
  display: flex;
  flex-wrap: wrap;
  gap: 1rem 2.5rem;
  padding: 1rem 1.25rem;
  border: 1px solid var(--border);
  border-radius: var(--radius);
  background: var(--card);
}

.facts > div { display: grid; gap: 0.2rem; align-content: start }
.facts dt { color: var(--muted-foreground); font-size: 0.88em; font-weight: 400 }
.facts dd { margin: 0 }
.facts dd.mono { font-size: 1.05em; font-weight: 600 }
.types { flex: 1 1 16rem }
.notes { flex-basis: 100%; white-space: pre-wrap }

@media (max-width: 30rem) {
  .row > button > :global(svg) { display: none }
}
