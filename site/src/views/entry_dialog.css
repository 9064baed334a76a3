.entry { width: min(34rem, 100vw - 1rem); }
footer { justify-content: end; }
.extra { margin-inline-end: auto; }
form :global(p) { margin: 0; }
