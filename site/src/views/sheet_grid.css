.place {
  display: block;
  padding-block: 0.1rem;
  font-weight: 600;
  line-height: 1.2;
  white-space: normal;
  overflow-wrap: break-word;
}

.members { display: block; font-size: 0.72rem; }
