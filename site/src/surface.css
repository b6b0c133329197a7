section { display: grid; gap: 0.8rem; padding: 0.9rem 1rem }
label span { display: flex; justify-content: space-between }
strong { color: var(--curve); font-variant-numeric: tabular-nums }

p {
  margin: 0;
  font-size: 0.75rem;
  text-align: center;
  font-variant-numeric: tabular-nums;
  color: var(--muted-foreground);
}
