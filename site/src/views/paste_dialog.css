textarea {
  field-sizing: fixed;
  width: 100%;
  height: 8rem;
  font: 0.8rem / 1.5 ui-monospace, monospace;
}

.paste-zone { display: grid; gap: 0.5rem; }

.measures { display: grid; gap: 0.5rem; margin: 0; padding: 0; list-style: none; }

.measures li {
  display: grid;
  grid-template-columns: auto minmax(0, 1fr) 7.5rem 13rem;
  gap: 0.15rem 0.5rem;
  align-items: center;
  margin: 0;
}

.measures small { grid-column: 2 / -1; }
.measures b { color: var(--wary); font-weight: 600; }

@media (max-width: 40rem) {
  .measures li { grid-template-columns: auto minmax(0, 1fr) 6.5rem; }
  .measures select { grid-column: 2 / -1; }
}
