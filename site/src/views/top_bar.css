.top-bar { display: flex; flex-wrap: wrap; align-items: center; gap: 0.25rem; padding-block: 0.75rem 0.25rem; }

.logo { flex: none; width: 2.5rem; margin-inline-end: 0.5rem; }
.logo rect { fill: var(--primary); }
.logo path { fill: var(--primary-foreground); }

hgroup { display: block; flex: 1; min-width: 0; }
h1 { margin: 0; overflow: hidden; font-size: 1.25rem; text-overflow: ellipsis; white-space: nowrap; }
hgroup p { margin: 0; color: var(--muted-foreground); font-size: 0.75rem; }

.files { display: flex; margin-inline-start: 0.5rem; padding-inline-start: 0.5rem; border-inline-start: 1px solid var(--border); }

@media (width < 48rem) {
  h1 { font-size: 1.0625rem; }
  .files { flex-basis: 100%; justify-content: space-between; margin: 0; padding: 0; border: 0; }
}
