section { display: grid; grid-template-rows: auto 1fr }

.verdict { padding: 0.8rem 1rem; color: white; background: #1f66a8; transition: background 0.4s }
.verdict.stormy { background: #3a3563 }
h2 { font-size: 1.35rem; color: inherit }

/* These keep their height as the words change, so that nothing moves during a drag. */
.verdict p { min-height: 2lh; margin: 0.15rem 0 0; font-size: 0.87rem }
.note { min-height: 2lh; font-size: 0.75rem; line-height: 1.25; color: var(--muted-foreground) }

dl { display: grid; grid-template-columns: 1fr 1fr; gap: 1px; margin: 0; background: var(--border) }
dl > div { display: block; align-content: center; padding: 0.5rem 1rem; background: var(--card) }
dt { font-size: 0.8rem; font-weight: 600; color: var(--muted-foreground) }
dd { margin: 0 }
.value { font-size: 1.35rem; font-weight: 650; line-height: 1.3; font-variant-numeric: tabular-nums }

/* "At least" may need a line of its own, so this row always has room for two. */
:is(#figure-rising_energy, #figure-lid) .value {
  min-height: 2lh;
  align-content: center;
  line-height: 1.2;
  text-wrap: balance;
}

/* On a phone, a note may take more lines than its neighbor's, and centering would offset them. */
@media (width < 40rem) {
  dl > div { align-content: start }
}

/* Half of a small phone is too narrow for "Over 60.0 °C". */
@media (width < 24rem) {
  #figure-warmth, #figure-high { grid-column: 1 / -1 }
  :is(#figure-warmth, #figure-high) .note { min-height: 1lh }
}
