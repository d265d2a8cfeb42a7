.part-chooser { --gap: 0.4rem; }
.tools input { flex-basis: 5rem; width: 5rem; max-width: none; }

/* The list scrolls by itself, so that a refusal under it stays in sight. */
.choices {
  max-height: min(18rem, 30dvh);
  overflow-y: auto;
  border: 1px solid var(--border);
  border-radius: var(--radius);
}

.choices label, .choices p { margin: 0; padding: 0.4rem 0.6rem; overflow-wrap: anywhere; }
label { display: flex; gap: 0.6rem; align-items: center; font-weight: 400; }
label input { margin: 0; }
label:hover { background: #8881; }
label:has(:checked) { background: color-mix(in srgb, var(--first) 13%, transparent); }

.ticked { overflow: hidden; text-overflow: ellipsis; white-space: nowrap; }

@media (pointer: coarse) {
  .choices label { padding-block: 0.65rem; }
}
