@import "stet/look";

@palette { color: #27457f; gray: warm }

:root {
  --font-heading: "Iowan Old Style", "Palatino Linotype", Palatino, Georgia, "Liberation Serif", serif;
  --radius: 8px;
  --background: var(--card);

  --desk: light-dark(#f4f0e8, #171512);
  --parchment: light-dark(#faf1d9, #e9dcbb);
  --ink: #211a12;
  --fault: #9b1c1c;
  --repaired: #6f6c66;
  --trace: #27457f;
  --gold: #f0c64e;
  --gilding: linear-gradient(transparent 16%, var(--gold) 16% 84%, transparent 84%);
  --gilding-undecided: repeating-linear-gradient(135deg, var(--gold) 0 3px, transparent 3px 6px);
}

body { background: var(--desk); }

/* What the plan does to a letter has the same color wherever it's shown. */
[data-work="add_ink"], [data-work="scrape"] { background-color: #a5dcb4; }
[data-work="rewrite"] { background-color: #b3cdf5; }
[data-work="held"] { background-color: #f5d3c6; }

/* A mezuzah is sized to fit the window's height. */
.workspace {
  --sheet-width: max(34rem, 92dvh - 8.5rem);
  display: grid;
  grid-template-columns: minmax(0, var(--sheet-width)) 27rem;
  justify-content: center;
  align-items: start;
  gap: 0.6rem 1.5rem;
  max-width: 78rem;
  margin: 0 auto;
  padding: 0.9rem 1.5rem 1rem;
}

.welcome { grid-column: 1 / -1; margin: 0; color: var(--muted-foreground); }
.welcome strong { display: block; color: var(--foreground); font: 600 1.1rem / 1.35 var(--font-heading); }
.reminder { font-size: 0.8rem; text-align: center; }

.bench, .panel { display: grid; grid-template-columns: minmax(0, 1fr); gap: 0.75rem; }
.bench { gap: 0.5rem; }
.panel .card { --gap: 0.7rem; padding: 1rem; }
.panel h2 { margin: 0; font-size: 1.15rem; }
.panel p { margin: 0; }

.top {
  display: flex;
  flex-wrap: wrap;
  align-items: center;
  justify-content: space-between;
  gap: 0 1.5rem;
  padding: 0 max(1.5rem, 50% - 37.5rem);
  border-bottom: 1px solid var(--border);
  background: var(--card);
}

.top h1 { display: flex; align-items: center; gap: 0.6rem; margin: 0.55rem 0; font-size: 1.25rem; }
.top [role="tablist"] { align-self: stretch; margin: 0; border: 0; box-shadow: none; }

.tools { --gap: 0.15rem; flex: 1; flex-wrap: nowrap; min-width: 0; }

.emblem {
  display: grid;
  place-content: center;
  width: 2.1rem;
  height: 2.1rem;
  border-radius: 0.45rem;
  background: var(--trace);
  color: var(--gold);
  font-size: 1.7rem;
}

.app > main, .app [role="tabpanel"] { margin: 0; padding: 0; }

dialog.text-dialog { width: min(40rem, 100% - 1.5rem); max-width: none; }

/* It hangs from the top, so that its fields stay still as the close-up comes and goes. */
dialog.move-dialog { width: min(27rem, 100% - 1.5rem); max-width: none; margin-top: 10dvh; max-height: 85dvh; }

@media (min-width: 56.01rem) {
  .bench { position: sticky; top: 0.5rem; }
}

@media (max-width: 56rem) {
  .workspace { grid-template-columns: minmax(0, 1fr); padding: 0.75rem; }
  .welcome strong { font-size: 1rem; }
  .panel .summary { order: 1; }
  .reminder { order: 2; }
  .top { gap: 0 0.5rem; padding: 0 0.75rem; }
  .top [role="tablist"] { flex: 1 0 100%; justify-content: space-around; }
}

@media (max-width: 36rem) {
  .brand-name { position: absolute; overflow: hidden; width: 1px; height: 1px; clip-path: inset(50%); }
}

@media print {
  body { background: none; }
  .top { display: none; }
}
