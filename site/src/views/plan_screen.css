.plan-screen {
  display: grid;
  grid-template-columns: minmax(0, 1fr) minmax(18rem, 23rem);
  gap: 1rem;
}

.line { grid-column: 1 / -1; overflow: hidden; }

@media (width < 60rem) {
  .plan-screen { grid-template-columns: minmax(0, 1fr); }
}
