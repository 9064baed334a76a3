.first-steps { max-width: 40rem; margin: 2rem auto; padding: 1.5rem; }
h2 { margin: 0 0 0.25rem; }
p { margin: 0; color: var(--muted-foreground); }
ol { margin: 1rem 0 0; padding: 0; counter-reset: step; }
li { display: flex; align-items: center; gap: 0.75rem; margin: 0; padding-block: 0.75rem; border-top: 1px solid var(--border); }
li::before { content: counter(step); counter-increment: step; color: var(--primary-text); font-size: 1.25rem; font-weight: 700; }
li span { flex: 1; }
