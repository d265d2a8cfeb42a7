.column-header {
  width: 124px;
  padding: 0.5rem 0.6rem;
  text-align: end;
  vertical-align: bottom;
  white-space: normal;
  line-height: 1.2;
  color: var(--foreground);
}

small { display: block; font-size: 0.72rem; font-weight: 400; color: var(--muted-foreground); }

.place { display: block; overflow: hidden; text-overflow: ellipsis; font-weight: 600; line-height: 1.25; }

.figure {
  position: relative;
  display: block;
  width: 100%;
  height: 2.9rem;
  padding: 0 0.6rem;
  border-radius: 0;
  text-align: end;
  white-space: nowrap;
  line-height: 1.25;
  font-weight: 600;
  font-variant-numeric: tabular-nums;
  outline-offset: -2px;
}

.figure:hover { background-color: #8882; }
.dimmed small { color: var(--faint); font-style: italic; }
