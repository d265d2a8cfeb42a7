.finding { --tone: var(--muted-foreground); display: grid; gap: 0.75rem; }
.solid { --tone: var(--good); }
.with_care { --tone: var(--wary); }
.too_close { --tone: var(--bad); }

.stamp {
  justify-self: start;
  padding: 0.2rem 0.65rem;
  border: 3px double var(--tone);
  border-radius: 3px;
  color: var(--tone);
  font-size: 0.78rem;
  font-weight: 800;
  letter-spacing: 0.09em;
  text-transform: uppercase;
  rotate: -1.5deg;
}

.sentence { font: var(--sentence-size, 1.25rem) / 1.4 var(--font-heading); overflow-wrap: anywhere; }

mark {
  background: color-mix(in srgb, var(--tone) 18%, transparent);
  color: inherit;
  font-weight: 700;
}

.cautions { margin: 0; padding-inline-start: 1.1rem; font-size: 0.85rem; }
.cautions ::marker { color: var(--tone); }
