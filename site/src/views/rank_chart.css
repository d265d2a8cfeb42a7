.league { font-size: 0.85rem; }

h2 {
  margin-bottom: 0.35rem;
  padding-bottom: 0.25rem;
  border-bottom: 1px solid var(--foreground);
  font: 700 1.1rem var(--font-heading);
}

.lead { --sentence-size: 1.05rem; display: grid; gap: 0.6rem; margin-block: 0.75rem; }

ul { margin: 0; padding: 0; list-style: none; }

.rank {
  display: grid;
  grid-template-columns: minmax(0, 1.2fr) minmax(0, 1fr) 5.25rem;
  gap: 0.5rem;
  align-items: center;
  min-height: 40px;
  margin: 0;
  padding-block: 0.25rem;
  line-height: 1.15;
}

.name { font-weight: 600; overflow-wrap: anywhere; }
.name small { display: block; font-weight: 400; }
.range { text-align: end; font-variant-numeric: tabular-nums; }

svg { overflow: visible; }
.track { fill: #8884; }
.bar { fill: var(--first); stroke: var(--first); }
.unknown .bar { fill: var(--paper); stroke: var(--faint); stroke-dasharray: 3 3; }
