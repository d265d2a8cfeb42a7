.kept {
  --sentence-size: 1.05rem;
  display: grid;
  gap: 0.6rem;
  padding-bottom: 1rem;
  border-bottom: 1px solid var(--border);
}

.reader-note { color: var(--muted-foreground); font-size: 0.85rem; }
