@import "stet/look";

@palette { color: #1f5f7a; gray: warm }

:root {
  --radius: 8px;
  --background: var(--card);
  --paper: light-dark(#f4f2ed, #141615);
  --sky: light-dark(#dfecf1, #16252d);
  --far-hills: light-dark(#dde8e4, #1c2a2b);
  --near-hills: light-dark(#d0dfd3, #20322c);
  --ground: light-dark(#e2dbc9, #2d2a22);
  --concrete: light-dark(#d9d6cf, #4b4d4c);
  --concrete-edge: light-dark(#a5a198, #737573);
  --good: light-dark(#2f7350, #72c79a);
  --bad: light-dark(#c0302b, #ff8a80);
  --swap: light-dark(#7046b5, #bda1f2);
  --waiting: light-dark(#0b7285, #6cc9d9);
  --on-tone: light-dark(#fff, #151515);
}

/* Each status has one colour, wherever it's shown. */
.tone-erected { --tone: light-dark(#5f6468, #a9aeb2); }
.tone-pinned { --tone: light-dark(#1b5fa8, #82b8f5); }
.tone-fits { --tone: var(--good); }
.tone-shift { --tone: light-dark(#a05c00, #f0b65a); }
.tone-swap, .tone-spare { --tone: var(--swap); }
.tone-waiting { --tone: var(--waiting); }
.tone-unresolved { --tone: var(--bad); }

html, body { background: var(--paper); }

.app { max-width: 96rem; margin-inline: auto; padding: 0 clamp(0.5rem, 2vw, 1.5rem) 1.5rem; }

.panel {
  min-width: 0;
  background: var(--card);
  border: 1px solid var(--border);
  border-radius: 12px;
}

.panel > header {
  display: flex;
  flex-wrap: wrap;
  align-items: center;
  justify-content: space-between;
  gap: 0.5rem 1rem;
  padding: 0.75rem 1rem;
}

.panel > header h2 { margin: 0; font-size: 1.0625rem; }
.panel > header p { margin: 0; color: var(--muted-foreground); }

/* Two fields side by side. */
.pair { display: grid; grid-template-columns: repeat(auto-fit, minmax(12rem, 1fr)); align-items: start; gap: 1rem; }
.pair > .whole-row { grid-column: 1 / -1; }

.screens { margin-bottom: 0.75rem; }
[role="tabpanel"] { padding: 0; }

@media (width < 30rem) {
  .screens { justify-content: space-between; gap: 0.375rem; }
  .screens [role="tab"] { font-size: 0.75rem; }
}

@media print {
  @page { size: landscape; margin: 12mm; }

  html, body { background: none; }
  .app { padding: 0; }
  .app > :not(main) { display: none; }
}
