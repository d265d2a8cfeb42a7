.column-header {
  width: 112px;
  padding: 0.5rem 0.6rem;
  text-align: end;
  vertical-align: bottom;
  white-space: normal;
  line-height: 1.2;
  color: var(--foreground);
}

small { display: block; font-size: 0.72rem; font-weight: 400; color: var(--muted-foreground); }

.place { display: block; overflow: hidden; text-overflow: ellipsis; font-weight: 600; line-height: 1.25; }
.members { display: block; font-size: 0.72rem; }
