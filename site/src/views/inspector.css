.inspector { overflow: hidden; scroll-margin: 1rem; }

.verdict {
  padding: 0.625rem 1rem;
  border-top: 1px solid var(--border);
  background: color-mix(in srgb, var(--tone) 7%, transparent);
}

.outcome { color: var(--tone); }
.remedy { margin: 0.25rem 0 0; }
