/* The words have a fixed width, so that the slider doesn't move as they change. */
.afternoon {
  display: grid;
  grid-template-columns: auto minmax(0, 1fr) 9.5rem;
  align-items: center;
  gap: 0.3rem 1rem;
  padding: 0.55rem 1rem;
  border-top: 1px solid var(--border);
}

label { display: flex; align-items: center; gap: 0.4rem }
span { margin-right: auto; font-weight: 600 }
p { margin: 0; font-size: 0.87rem; font-variant-numeric: tabular-nums }

@media (width < 40rem) {
  .afternoon { grid-template-columns: minmax(0, 1fr) }
}
