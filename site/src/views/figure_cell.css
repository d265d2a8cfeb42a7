.figure {
  position: relative;
  display: block;
  width: 100%;
  height: 2.9rem;
  padding: 0 0.6rem;
  border-radius: 0;
  text-align: end;
  white-space: nowrap;
  line-height: 1.25;
  font-weight: 600;
  font-variant-numeric: tabular-nums;
  outline-offset: -2px;
}

.figure:hover { background-color: #8882; }
small { display: block; font-size: 0.72rem; font-weight: 400; color: var(--muted-foreground); }
.dimmed small { color: var(--faint); font-style: italic; }

.figure[aria-pressed="true"] {
  background-color: color-mix(in srgb, var(--pencil) 13%, transparent);
  box-shadow: inset 0 0 0 2px var(--pencil);
}

.standing { position: absolute; inset: auto auto 0.3rem 1rem; color: var(--first); }
