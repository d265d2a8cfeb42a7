.method { width: min(42rem, 100vw - 1.5rem); max-width: none; }

dl { display: block; margin: 0; }
dt { margin-top: 0.9rem; color: var(--foreground); font-weight: 700; }
dd { margin: 0; font: 1rem / 1.45 var(--font-heading); }
