@import "stet/look";

@palette { color: #1f6fb5 }

:root {
  --font-heading: "Iowan Old Style", "Palatino Linotype", Georgia, "Liberation Serif", serif;
  --breakthrough: light-dark(#6d4bc4, #b49cff);
  --mixed: light-dark(#8a7a5c, #d8c9a8);
  --warm: #f59e0b;
  --cold: light-dark(#3b82f6, #60a5fa);
}

.curve-temperature { --curve: light-dark(#d1342f, #ff7a70) }
.curve-dew_point { --curve: light-dark(#0f8560, #3fd6a0) }

html, body { background: light-dark(#eef3f8, #0b1118) }

main {
  display: grid;
  grid-template-columns: minmax(0, 1fr) 22rem;
  gap: 1rem;
  max-width: 96rem;
  margin-inline: auto;
  padding: 1rem 1.25rem 3rem;
}

.masthead {
  grid-column: 1 / -1;
  display: flex;
  flex-wrap: wrap;
  align-items: center;
  justify-content: space-between;
  gap: 0.75rem;
}

.masthead h1 { font-size: 1.7rem; line-height: 1.1 }

main > .alert { grid-column: 1 / -1; margin: 0 }

.toolbar { --gap: 0.4rem }
.toolbar > button { border: 1px solid var(--border) }
.toolbar > button:not(:hover) { background: var(--card) }

.panel {
  overflow: clip;
  border: 1px solid var(--border);
  border-radius: 0.8rem;
  background: var(--card);
}

.sidebar { display: grid; grid-template-rows: 1fr auto; gap: 1rem }

.caption {
  display: flex;
  flex-wrap: wrap;
  align-items: center;
  gap: 0.5rem 1rem;
  padding: 0.5rem 1rem;
  border-bottom: 1px solid var(--border);
}

.caption h2 { margin: 0 }
.caption p { flex: 1 1 16rem; margin: 0; font-size: 0.85rem; line-height: 1.3 }

/* The sky stands beside the chart, and shares its scale of heights. */
.stage {
  display: grid;
  grid-template-columns: minmax(0, 1fr) 29%;
  height: clamp(26rem, 100dvh - 19.5rem, 56rem);
}

.readings { container: readings / inline-size; border: 0; border-radius: 0 }
.readings td:has(small) { padding-right: 0 }
.readings :is(th, td):first-child { padding-left: 1rem }
.readings :is(th, td):last-child { padding-right: 0.75rem }

.guide { padding: 0.5rem }
.guide p { margin-top: 0.8rem; font-size: 0.88rem; color: var(--muted-foreground) }
.guide strong { color: var(--foreground) }

@media (width < 60rem) {
  main { grid-template-columns: minmax(0, 1fr); padding-inline: 0.5rem }
  .stage { grid-template-columns: minmax(0, 1fr) 20%; height: clamp(22rem, 58svh, 40rem) }
}

/* A phone leaves out the bubble's column, to keep each row's buttons in sight. */
@media (width < 40rem) {
  .readings table { min-width: 0 !important; table-layout: auto }
  .readings :is(col, th) { width: auto !important }
  .readings :is(th, td) { padding-inline: 0.25rem }
  .readings th, .readings th * { white-space: normal }
  .readings :is(th, td):nth-child(4) { display: none }
}

/* The tools' names wrap, where they would be cut off. */
@media (width < 24rem) {
  .caption .segmented { width: 100% }
  .caption .segmented button { flex: 1 1 0; height: auto; padding-block: 0.2rem; line-height: 1.2; white-space: normal }
}
