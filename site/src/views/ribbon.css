.ribbon { position: relative; margin: 0 1rem 0.75rem; }
svg { display: block; width: 100%; height: 1.25rem; cursor: pointer; }
rect { fill: var(--tone); shape-rendering: crispEdges; }
.pointer { position: absolute; top: 100%; border: 5px solid transparent; border-top: 0; border-bottom: 7px solid var(--foreground); translate: -50%; }
