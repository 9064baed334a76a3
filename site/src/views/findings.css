.findings { display: flex; flex-direction: column; overflow: hidden; }
ul { flex: 1 1 0; min-height: 20rem; margin: 0; padding: 0; overflow-y: auto; list-style: none; }
ul:not(:has(.finding)) { display: none; }
li { margin: 0; }
.empty { margin: 1rem; }

.finding {
  display: grid;
  justify-content: stretch;
  gap: 0.125rem;
  width: 100%;
  padding: 0.625rem 1rem;
  border-top: 1px solid var(--border);
  border-radius: 0;
  text-align: start;
  outline-offset: -2px;
}

.finding:hover { background: color-mix(in srgb, var(--tone) 5%, transparent); }

.finding[aria-current="true"] {
  background: color-mix(in srgb, var(--tone) 9%, transparent);
  box-shadow: inset 3px 0 var(--tone);
}

.heading { display: flex; align-items: center; justify-content: space-between; }
.trouble { color: var(--muted-foreground); }

.tag {
  padding: 0.0625rem 0.5rem;
  border-radius: 1rem;
  background: color-mix(in srgb, var(--tone) 12%, transparent);
  color: var(--tone);
  font-size: 0.75rem;
  font-weight: 650;
  white-space: nowrap;
}
