figure { display: grid; gap: 0.35rem; margin: 0; }
figcaption { margin: 0; font-size: 0.82rem; color: var(--muted-foreground); }
figcaption b { color: var(--pencil, var(--foreground)); }

svg { overflow: visible; }
text { font-size: 11px; fill: var(--muted-foreground); }
circle { fill: var(--pencil); }

.band { stroke: var(--pencil); stroke-width: 12; opacity: 0.3; }
.axis { stroke: var(--faint); }
.track { fill: #8882; }
.gap { fill: var(--faint); }
.gap.passes { fill: light-dark(#74b58c, #3c8557); }
.hurdle line { stroke: var(--muted-foreground); }
.chosen line { stroke: var(--foreground); stroke-width: 2.5; }
.chosen text { fill: var(--foreground); font-weight: 700; }
