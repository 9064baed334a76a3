.top-bar { display: flex; align-items: center; gap: 0.25rem; padding-block: 0.75rem 0.25rem; }

.logo { flex: none; width: 2.5rem; margin-inline-end: 0.5rem; }
.logo rect { fill: var(--primary); }
.logo path { fill: var(--primary-foreground); }

hgroup { display: block; flex: 1; min-width: 0; }
h1 { margin: 0; overflow: hidden; font-size: 1.25rem; text-overflow: ellipsis; white-space: nowrap; }
hgroup p { margin: 0; color: var(--muted-foreground); font-size: 0.75rem; }
