.traces {
  display: grid;
  gap: 0.6rem;
  margin: 0;
  padding: 0;
  list-style: none;
}

.traces > li {
  display: grid;
  grid-template-columns: 11.5rem 1fr;
  gap: 0.3rem 0.75rem;
  align-items: start;
  margin: 0;
}

.branches { display: grid; gap: 0.5rem }

.chain {
  display: flex;
  flex-wrap: wrap;
  gap: 0.2rem 0.5rem;
  margin: 0;
}

.hop { display: inline-flex; align-items: center; gap: 0.5rem }

.wire {
  display: grid;
  flex: none;
  place-items: center;
  width: 2rem;
  height: 1.2rem;
  color: var(--success-mark);
  background: linear-gradient(currentColor, currentColor) center / calc(100% - 2px) 2px no-repeat;
}

.hop:not(.blocked) .wire::after {
  content: "";
  justify-self: end;
  border: 5px solid transparent;
  border-right: 0;
  border-left: 7px solid;
}

.blocked .wire {
  color: var(--destructive);
  background:
    linear-gradient(currentColor, currentColor) left / 6px 2px no-repeat,
    linear-gradient(currentColor, currentColor) right / 6px 2px no-repeat;
}

.reason {
  flex-basis: 100%;
  color: var(--destructive);
  font-size: 0.92em;
}

@media (max-width: 70rem) {
  .traces > li { grid-template-columns: 1fr }
}
