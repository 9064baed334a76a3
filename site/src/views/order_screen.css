.contents { display: grid; grid-template-columns: minmax(0, 1fr); gap: 1rem; padding: 0 1rem 1rem; }

.days { flex-basis: 100%; }
.days label { display: flex; align-items: center; gap: 0.5rem; white-space: nowrap; }
.days input { width: auto; }
.backward { margin: 0 1rem 1rem; }

.notes { padding: 0.75rem 1rem; border: 1.5px solid var(--bad); border-radius: var(--radius); }
.notes h3 { margin: 0 0 0.25rem; color: var(--bad); font-size: 0.9375rem; }
.topic-stop, .topic-backlog { border-color: var(--waiting); }
.topic-stop h3, .topic-backlog h3 { color: var(--waiting); }
.buttons select { width: auto; max-width: 14rem; }
.notes ul { margin: 0; padding-inline-start: 1.125rem; }

.order { font-variant-numeric: tabular-nums; }
.order :global(tr):has(.held) { --row-background: color-mix(in srgb, var(--bad) 8%, var(--card)); }
.held { color: var(--bad); }
.order :global(tr):has(.waiting) { --row-background: color-mix(in srgb, var(--waiting) 8%, var(--card)); }
.waiting { color: var(--waiting); font-style: italic; }
.held, .girder { font-weight: 650; }
.key { margin: 0; color: var(--muted-foreground); font-size: 0.8125rem; }
.signatures { display: none; }

@media print {
  .sheet { border: 0; font-size: 9pt; }
  .sheet > header { padding-inline: 0; }
  .contents { display: block; padding: 0; }
  .contents > * { margin-bottom: 4mm; }
  .buttons, .days { display: none; }
  .order :global(:is(th, td)) { height: auto; padding: 1.5mm; font-size: 8.5pt; }
  .signatures { display: flex; gap: 10mm; margin-top: 16mm; break-inside: avoid; }
  .signatures span { flex: 1; padding-top: 1mm; border-top: 1px solid; }
}
