hgroup { flex: 1 1 20rem; }
.contents { padding: 0 1rem 1rem; font-variant-numeric: tabular-nums; }
