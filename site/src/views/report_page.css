.report-page {
  display: grid;
  grid-template-columns: minmax(0, 1fr) 17rem;
  align-items: start;
  gap: 1.5rem;
  max-width: 78rem;
  margin: 0 auto;
  padding: 1.25rem 1.5rem 2rem;
}

aside { --gap: 0.7rem; order: 1; padding: 1rem; }
aside button { width: 100%; }

.paper {
  display: grid;
  grid-template-columns: minmax(0, 1fr);
  gap: 1.5rem;
  padding: clamp(1rem, 4vw, 3rem);
  background: var(--card);
  box-shadow: 0 1px 2px #3a2a1030, 0 10px 28px -14px #3a2a1055;
  overflow-wrap: anywhere;
}

header { display: block; margin: 0; }
h2 { margin: 0.1rem 0 0.8rem; font: 600 2rem / 1.15 var(--font-heading); }
h3 { margin: 0 0 0.6rem; font: 600 1.25rem var(--font-heading); break-after: avoid; }
p { margin: 0 0 0.6rem; }

.set-aside { margin: 0; padding: 0.7rem 1rem; border: 2px solid var(--destructive); font: 600 1.2rem var(--font-heading); }

.kicker { margin: 0; color: var(--muted-foreground); font-size: 0.78rem; letter-spacing: 0.08em; text-transform: uppercase; }

.details { display: flex; flex-wrap: wrap; gap: 0.5rem 2rem; margin: 0; }
.details div { display: block; }
.details dt { color: var(--muted-foreground); font-size: 0.78rem; }
.details dd { margin: 0; }

.disclaimer {
  margin: 0;
  padding: 0.7rem 0;
  border-block: 3px double var(--input);
  font: italic 1.1rem var(--font-heading);
  text-align: center;
}

.overview { display: grid; grid-template-columns: minmax(0, 1fr) 15rem; gap: 1rem 2.5rem; break-inside: avoid; }
.conclusion { font-weight: 600; }
.caution { padding-inline-start: 0.7rem; border-inline-start: 3px solid var(--fault); font-weight: 600; break-inside: avoid; break-after: avoid; }
.extent { margin-bottom: 1.2rem; }

.questions, .steps, .record { margin: 0; padding-inline-start: 1.5rem; }
li { break-inside: avoid; }
.questions li, .steps li, .record li { margin-bottom: 0.7rem; }
.questions li::marker { font-weight: 700; }
.item { display: flex; align-items: baseline; gap: 0.3rem 1rem; }
.item p { flex: 1; min-width: 0; margin: 0; }
.item button, .item small { flex: none; }
.words { white-space: pre-wrap; }

@media screen and (max-width: 56rem) {
  .report-page, .overview { grid-template-columns: minmax(0, 1fr); }
  .report-page { padding: 0.75rem; }
  aside { order: 0; }
}

@media screen and (max-width: 36rem) {
  .item { flex-direction: column; }
}

@media print {
  .report-page { display: block; padding: 0; }
  aside, .item button, .item small { display: none; }
  .paper { display: block; padding: 0; box-shadow: none; print-color-adjust: exact; }
  .paper > * { margin-bottom: 1.2rem; }

  /* Each question gets a line for its answer. */
  .questions li::after { content: ""; display: block; height: 2.2rem; border-bottom: 1px dotted #777; }
}
