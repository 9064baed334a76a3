.tolerances {
  display: grid;
  grid-template-columns: repeat(auto-fit, minmax(min(30rem, 100%), 1fr));
  align-items: start;
  gap: 1rem;
}

form { max-width: none; padding: 0 1rem 1rem; }
form .pair { grid-template-columns: repeat(auto-fit, minmax(max(12rem, 40%), 1fr)); }
footer { align-items: center; gap: 1rem; }
