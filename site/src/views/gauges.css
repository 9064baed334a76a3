.gauges {
  display: grid;
  grid-template-columns: repeat(4, minmax(0, 1fr));
  gap: 0.75rem 1.5rem;
  margin: 0;
  padding: 0.75rem 1rem;
  border-top: 1px solid var(--border);
}

dt, dd { margin: 0; }
dt { color: var(--muted-foreground); font-size: 0.8125rem; font-weight: 400; }
.reading { font-size: 1.125rem; font-weight: 650; font-variant-numeric: tabular-nums; }
.bad .reading, .bad small { color: var(--bad); }

.scale {
  --inside: color-mix(in srgb, var(--good) 45%, var(--card));

  position: relative;
  height: 6px;
  margin-block: 0.375rem 1.25rem;
  border-radius: 3px;
  background: linear-gradient(90deg, var(--border) 20%, var(--inside) 0 80%, var(--border) 0);
}

.scale > span { position: absolute; translate: -50%; }
.low, .high { top: 9px; color: var(--muted-foreground); font-size: 0.6875rem; }
.low { left: 20%; }
.high { left: 80%; }
.needle { top: -4px; width: 4px; height: 14px; border-radius: 2px; background: var(--foreground); transition: left 0.15s; }
.bad .needle { background: var(--bad); }

@media (width < 40rem) {
  .gauges { grid-template-columns: repeat(2, minmax(0, 1fr)); }
}
