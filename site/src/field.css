input:not([type="range"]) {
  width: 4.75rem;
  min-height: 1.75rem;
  padding-block: 0;
  text-align: right;
  font-variant-numeric: tabular-nums;
}

@media (width < 40rem) {
  input:not([type="range"]) { width: 3.9rem; padding-inline: 0.3rem }
}
