#sky { position: relative; background: linear-gradient(#174f9c, #4f9fe0 55%, #cfe9f7) }
svg, #sky::before { position: absolute; inset: 0; width: 100%; height: 100% }

#sky::before {
  content: "";
  background: linear-gradient(#1a2450, #4b5a8f 55%, #e3b892);
  opacity: 0;
  transition: opacity 0.5s;
}

#sky.stormy::before { opacity: 1 }
.sun { transition: opacity 0.5s }
.stormy .sun { opacity: 0 }

.far-hill { fill: #82ab8c }
.near-hill { fill: #5b9265 }
.ground { fill: #3b6e48 }

.bubble { fill: #ffd27a; fill-opacity: 0.55; stroke: #b45309; stroke-width: 1.5 }
.fog { fill: white; opacity: 0.85; filter: blur(4px) }
.rain { stroke: #48567e; stroke-width: 1.3; stroke-dasharray: 8 7; opacity: 0.6 }
.lightning { fill: #fff3a8; filter: drop-shadow(0 0 4px #ffe066) }
.unknown { font: 700 2.2rem var(--font-heading); fill: white; stroke: #1a2450; stroke-width: 4; paint-order: stroke; text-anchor: middle }

@media (prefers-reduced-motion: no-preference) {
  .rain { animation: fall 0.4s linear infinite }
}

@keyframes fall { to { stroke-dashoffset: -15 } }
