.inspector { display: flex; flex-direction: column; overflow: clip; scroll-margin: 1rem; }

footer {
  display: flex;
  flex: 1;
  flex-wrap: wrap;
  align-items: center;
  justify-content: end;
  gap: 0.5rem;
  min-height: 4rem;
  padding: 0.625rem 1rem;
  border-top: 1px solid var(--border);
  background: color-mix(in srgb, var(--tone) 7%, var(--card));
}

.verdict { flex: 1 1 20rem; }
.verdict p { margin: 0; }
.outcome { color: var(--tone); }
