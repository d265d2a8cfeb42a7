.column-header { width: 112px; padding: 0; vertical-align: bottom; }

.heading {
  display: block;
  width: 100%;
  padding: 0.5rem 0.6rem;
  border-radius: 0;
  color: var(--foreground);
  line-height: 1.2;
  text-align: end;
  white-space: normal;
  outline-offset: -2px;
}

.heading:hover { background: #8882; }

/* The Bureau's own titles can run to several lines. */
.title {
  display: -webkit-box;
  -webkit-box-orient: vertical;
  -webkit-line-clamp: 4;
  overflow: hidden;
  overflow-wrap: anywhere;
  font-weight: 600;
}

.title::after { content: "\a0▾"; color: var(--faint); }
[aria-sort="descending"] .title::after { content: "\a0↓"; color: inherit; }
.worked-out .title { color: var(--first); }

small { display: block; color: var(--muted-foreground); font-size: 0.72rem; font-weight: 400; }
