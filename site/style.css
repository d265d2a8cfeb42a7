@import "stet/look";

@palette { color: #1d5c8c; gray: warm; buttons: ink }

/* The page is newsprint, and the two picked cells are marked in blue and orange pencil. */
:root {
  --radius: 4px;
  --font-heading: "Iowan Old Style", Charter, "Bitstream Charter", Georgia, "Noto Serif", serif;
  --newsprint: light-dark(#f6f2e9, #171614);
  --paper: light-dark(#fffdf8, #201f1c);
  --faint: light-dark(#7a746a, #948e83);
  --first: light-dark(#1d5c8c, #7db8e6);
  --second: light-dark(#a84c10, #f0a469);
  --good: light-dark(#1e6b3c, #74ce96);
  --wary: light-dark(#845a00, #e3bb5c);
  --bad: light-dark(#a8281f, #f29088);
}

body { background: var(--newsprint); }
p { margin: 0; }

.desk {
  display: flex;
  flex-direction: column;
  gap: 1rem;
  padding: 1rem clamp(0.75rem, 2vw, 1.5rem);
}

.masthead {
  display: flex;
  flex-wrap: wrap;
  gap: 0.75rem 2rem;
  align-items: end;
  justify-content: space-between;
  padding-bottom: 0.75rem;
  border-bottom: 4px double var(--foreground);

  h1 { font-size: clamp(1.45rem, 3vw, 2.1rem); font-weight: 700; line-height: 1.1; }
  hgroup p { font: italic 1rem var(--font-heading); }
}

main { display: grid; grid-template-columns: minmax(0, 1fr); gap: 1.5rem; }

.worksheet { display: flex; flex-direction: column; gap: 0.6rem; min-height: 0; }
.tools { --gap: 0.4rem; }
.tools input { flex: 1 1 7rem; width: 7rem; max-width: 13rem; }
.sample-note { font-size: 0.85rem; color: var(--muted-foreground); }
.sample-note b { color: var(--bad); }

/* The grid and its key share these marks. */
.rough .value { text-decoration: underline dotted var(--faint); text-underline-offset: 3px; }
.dimmed .value { color: var(--faint); font-style: italic; font-weight: 400; }
.absent {
  background-image: repeating-linear-gradient(135deg, transparent 0 5px, #8882 5px 6px);
}

.legend {
  display: flex;
  flex-wrap: wrap;
  gap: 0.25rem 1.1rem;
  margin: 0;
  padding: 0;
  list-style: none;
  font-size: 0.78rem;

  li { margin-block: 0; }
  .absent { padding-inline: 0.5rem; }
}

.sheet-grid {
  --background: var(--paper);
  --row-background: var(--paper);
  margin: 0;
  scroll-padding: 6rem 0 0 min(13rem, 40vw);
  background: var(--paper);
  border: 1px solid var(--border);

  td { padding-block: 0; }
  td.figure-cell { padding: 0; }
}

.first { --pencil: var(--first); }
.second { --pencil: var(--second); }

.story {
  display: flex;
  flex-direction: column;
  min-height: 0;
  border: 1px solid var(--border);
  background: var(--paper);

  [role="tablist"] { flex: none; margin: 0; padding-inline: 1.1rem; }
}

.story-panel {
  display: grid;
  grid-template-columns: minmax(0, 1fr);
  gap: 1rem;
  margin: 0;
  padding: 1.1rem;
  overflow-y: auto;
}

.prompt {
  h2 { margin-bottom: 0.4rem; font: 700 1.3rem var(--font-heading); }
  p { color: var(--muted-foreground); }
}

.blank-sheet {
  display: grid;
  flex: 1;
  gap: 0.75rem;
  place-content: center;
  justify-items: center;
  padding: 3rem 1rem;
  border: 1px dashed var(--faint);
  text-align: center;

  p { max-width: 26rem; }
}

dialog { background: var(--paper); }
dialog h2 { font: 700 1.4rem var(--font-heading); }

.form-dialog {
  width: min(32rem, 100vw - 1.5rem);
  max-width: none;
  padding-bottom: 0;

  &.wide { width: min(52rem, 100vw - 1.5rem); }
  form { grid-template-columns: minmax(0, 1fr); max-width: none; }
  footer { position: sticky; bottom: 0; flex-wrap: wrap; padding-block: 0.75rem 1.25rem; background: var(--paper); }
}

.preview { display: grid; gap: 0.2rem; padding: 0.75rem; background: var(--newsprint); }

/* On a short screen, this stays in sight just above the form's buttons. */
.refusal.warning { position: sticky; bottom: 5rem; }

.problem { flex-basis: 100%; color: var(--bad); font-weight: 600; }

.verdict-bar { position: sticky; bottom: 0.75rem; z-index: 5; box-shadow: 0 2px 10px #0005; }

/* A phone has room for the names and two figures. The table sets this width on the element. */
@media (max-width: 30rem) {
  .sheet-grid thead th:nth-child(2) { width: 6.2rem !important; }
  .sheet-grid table { min-width: 0 !important; }
}

/* The four kinds of column have to fit across a phone, and a refusal mustn't cover the list. */
@media (max-width: 30rem) {
  .form-dialog .segmented button { padding-inline: 0.25rem; font-size: 0.8rem; line-height: 1; white-space: normal; }
  .refusal { max-height: 6.5rem; padding: 0.5rem 0.6rem; overflow-y: auto; font-size: 0.8rem; }
}

@media print {
  .tools, .verdict-bar { display: none; }
}

@media screen {
  .sheet-grid { max-height: 62dvh; }
}

/* A wide window holds the whole desk, and its parts scroll. */
@media screen and (min-width: 62rem) and (min-height: 32rem) {
  .desk { height: 100dvh; }
  .verdict-bar { display: none; }
  main { flex: 1; min-height: 0; grid-template: minmax(0, 1fr) / minmax(0, 1fr) 25rem; }
  .sheet-grid { max-height: 100%; min-height: 0; }
}
