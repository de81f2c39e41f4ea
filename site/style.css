@import "stet/look";

@palette { color: #0b7285; gray: cool }

:root {
  --font-size: 15px;
  --mono: ui-monospace, "SF Mono", "Cascadia Mono", Menlo, "DejaVu Sans Mono", monospace;
}

.mono, code {
  font-family: var(--mono);
  font-size: 0.88em;
}

.device-link {
  display: inline-flex;
  align-items: center;
  gap: 0.4em;
  color: inherit;
  font-weight: 550;
  text-decoration: none;
}

.device-link:hover { text-decoration: underline }
.device-link svg { color: var(--muted-foreground) }
.device-link.retired { color: var(--muted-foreground); text-decoration: line-through }

.images { display: inline-flex; flex-wrap: wrap; gap: 0.25rem }
