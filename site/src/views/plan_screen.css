.plan-screen {
  display: grid;
  grid-template-columns: minmax(0, 1fr) minmax(18rem, 23rem);
  gap: 1rem;
}

.line { grid-column: 1 / -1; overflow: hidden; }
.stops { display: flex; flex-wrap: wrap; gap: 0 1.5rem; margin: 0; padding: 0.5rem 1rem; list-style: none; }
.stops li { margin: 0; }

@media (width < 60rem) {
  .plan-screen { grid-template-columns: minmax(0, 1fr); }
}
