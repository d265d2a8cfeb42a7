.cell-card {
  display: grid;
  gap: 0.3rem;
  padding-top: 0.6rem;
  border-top: 2px solid var(--pencil);
  font-size: 0.82rem;
}

header { display: flex; gap: 1rem; justify-content: space-between; }

h3, .amount { margin: 0; color: var(--pencil); font-size: 1rem; font-weight: 700; line-height: 1.3; }
h3 { overflow-wrap: anywhere; }
.amount { text-align: end; white-space: nowrap; }
small { display: block; color: var(--muted-foreground); font-size: 0.78rem; font-weight: 400; }

.parts { margin: 0; padding: 0; list-style: none; }
.parts li { display: flex; gap: 1rem; justify-content: space-between; margin: 0; overflow-wrap: anywhere; }
.parts li + li { border-top: 1px solid var(--border); }
.parts .number { white-space: nowrap; }
.lacking { color: var(--wary); font-weight: 700; }

details { margin: 0; padding: 0; border: 0; }
summary { min-height: 0; padding-block: 0.1rem; color: var(--muted-foreground); font-weight: 400; }
dl { display: grid; grid-template-columns: auto 1fr; gap: 0.2rem 0.75rem; margin: 0.3rem 0 0; }
dt, dd { margin: 0; }
