.scanners { padding: 0; list-style: none }

.scanners > li {
  display: grid;
  grid-template-columns: 11rem 1fr 8.2rem;
  gap: 0.5rem 1rem;
  align-items: start;
  margin: 0;
  padding: 0.85rem 0;
  border-top: 1px solid var(--border);
}

.scanner { display: grid; justify-items: start }

@media (max-width: 48rem) {
  .scanners > li { grid-template-columns: 1fr auto }
  .scanners > li > :global(.traces) { grid-area: 2 / 1 / auto / -1 }
}
