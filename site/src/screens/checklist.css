.outcome { min-height: 2.15rem }
.outcome > span { display: flex; align-items: center; gap: 0.35rem; font-size: 0.92em }
.confirmed .detail, .waiting .detail { color: var(--muted-foreground) }
.confirmed { background: color-mix(in oklab, var(--success-soft) 45%, transparent) }

/* On paper, each edit that's left has a box to tick. */
@media print {
  .outcome { display: flex; gap: 0.5rem }

  li:not(.confirmed) .outcome::after {
    content: "";
    display: block;
    width: 1.2rem;
    height: 1.2rem;
    border: 1.5px solid;
  }
}
