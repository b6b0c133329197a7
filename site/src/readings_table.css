small { margin-left: 0.5rem; color: var(--muted-foreground) }

/* Any narrower, and the longest hint, such as "was -108.8", would be cut off. */
@container readings (width < 46.5rem) {
  small { display: none }
}

.bubble {
  display: inline-block;
  min-width: 3.4rem;
  padding: 0.1rem 0.45rem;
  border-radius: 0.35rem;
  text-align: right;
  font-variant-numeric: tabular-nums;
}

.warm { background: color-mix(in srgb, var(--warm) 40%, transparent) }
.cold { background: color-mix(in srgb, var(--cold) 28%, transparent) }
