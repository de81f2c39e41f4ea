.figures { display: grid; grid-template-columns: repeat(auto-fit, minmax(15rem, 1fr)); gap: 0.75rem }

.figures a {
  display: flex;
  align-items: center;
  gap: 0.9rem;
  padding: 0.8rem 1rem;
  color: inherit;
  text-decoration: none;
}

.figures a:hover { border-color: var(--ring) }
.figures strong { font-size: 1.8rem; letter-spacing: -0.02em; white-space: nowrap }
.figures span { color: var(--muted-foreground); line-height: 1.3 }

.map-panel > header { justify-content: space-between; align-items: center }
.map-panel .row { min-width: 0 }
.map-panel select { width: auto; max-width: 100% }
.outage { display: flex; flex-wrap: wrap; justify-content: space-between; gap: 0.25rem 1rem; max-width: none }

@media (max-width: 48rem) {
  .map-panel .row { flex: 1 1 100% }
  .map-panel select { flex: 1 1 0; min-width: 0 }
  .map-panel select:first-child { flex-basis: 100% }
}
