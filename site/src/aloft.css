/* The note comes last and only grows downward, so that the buttons hold still as it changes. */
.aloft {
  display: grid;
  grid-template-columns: auto auto auto minmax(0, 1fr);
  align-items: center;
  gap: 0.3rem 0.5rem;
  padding: 0.55rem 1rem;
  border-top: 1px solid var(--border);
}

span { margin-right: 0.5rem; font-weight: 600 }
p { min-height: 1lh; margin: 0 0 0 0.5rem; font-size: 0.8rem; color: var(--muted-foreground) }

/* Without touch-action, two quick taps could zoom the page. */
button { align-self: start; touch-action: manipulation }

@media (width < 40rem) {
  .aloft { grid-template-columns: 1fr 1fr }
  span, p { grid-column: 1 / -1; margin: 0 }
  button { min-height: 2.5rem }
}
