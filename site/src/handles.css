[role="slider"] {
  position: absolute;
  display: grid;
  place-items: center;
  width: 26px;
  height: 26px;
  translate: -50% -50%;
  border-radius: 50%;
  touch-action: none;
}

[role="slider"]::before { content: ""; transition: scale 0.12s }
[role="slider"]:is(:hover, :focus-visible, .held) { z-index: 1 }
[role="slider"]:is(:hover, .held)::before { scale: 1.35 }

.dot { cursor: ew-resize }
.dot::before {
  width: 13px;
  aspect-ratio: 1;
  border-radius: 50%;
  background: var(--curve);
  box-shadow: 0 0 0 1.5px var(--card);
}

/* This one is smaller, so that both show where the air is saturated. It's hollow for people who
   can't tell red from green. */
.dot.curve-dew_point::before {
  width: 10px;
  background: var(--card);
  box-shadow: inset 0 0 0 2.5px var(--curve);
}

.grip { cursor: ns-resize }
.grip::before { width: 11px; height: 5px; border-block: 1.5px solid var(--muted-foreground) }

span {
  display: none;
  position: absolute;
  right: 100%;
  padding: 0.1rem 0.45rem;
  border-radius: 0.35rem;
  font-size: 0.8rem;
  font-weight: 600;
  white-space: nowrap;
  color: var(--card);
  background: var(--curve, var(--foreground));
  pointer-events: none;
}

.curve-temperature span { right: auto; left: 100% }
[role="slider"]:is(:hover, :focus-visible, .held) span { display: block }
