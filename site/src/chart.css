#chart { position: relative; user-select: none; touch-action: pan-y pinch-zoom }
#chart.drawing { touch-action: none }
.drawing, .drawing :global([role="slider"]) { cursor: crosshair }

.legend {
  display: flex;
  flex-wrap: wrap;
  gap: 0.25rem 1.1rem;
  margin: 0;
  padding: 0.55rem 1rem;
  border-top: 1px solid var(--border);
  list-style: none;
  font-size: 0.8rem;
  color: var(--muted-foreground);
}

.legend li { display: flex; align-items: center; gap: 0.4rem; margin: 0 }
.legend li::before { content: ""; width: 1.2rem }
.line::before { border-top: 3px solid var(--curve) }
.dotted::before { border-top: 2px dotted }
.dashed::before { border-top: 2px dashed var(--foreground) }
.area::before { height: 0.75rem; border-radius: 3px }
.warm::before { background: var(--warm); opacity: 0.55 }
.cold::before { background: var(--cold); opacity: 0.4 }
.mixed::before { background: var(--mixed); opacity: 0.3 }
.legend .pointer::before { width: 0.75rem; height: 0.7rem; background: var(--breakthrough); clip-path: polygon(50% 0, 100% 100%, 0 100%) }
