.slider {
  display: grid;
  grid-template-columns: 5.6rem minmax(0, 1fr) 3.6rem;
  align-items: center;
  gap: 0.5rem;
  min-height: 1.75rem;
  font-weight: 400;
}

.slider > * { grid-column: auto }

.reading {
  color: var(--muted-foreground);
  font-variant-numeric: tabular-nums;
  text-align: end;
  white-space: nowrap;
}
