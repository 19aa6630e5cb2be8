.line-map { margin: 0; }
.blocks { display: grid; gap: 2px; padding: 0.6rem; border-radius: 3px; background: #fffaf0; box-shadow: inset 0 0 0 1px #d9cba6; }
.blocks div { display: grid; grid-template-columns: repeat(min(var(--columns), 60), minmax(0, 1fr)); row-gap: 1px; }
i { height: 7px; }
i[data-work="untouched"] { background-color: #e6dfcf; }
i.name { background-color: #d9a521; }
i.faulty { background-image: radial-gradient(circle, var(--fault) 2.2px, transparent 2.8px); }

/* A dot is so small that it takes a paler gray than a letter to tell it from a red one. */
i.repaired { background-image: radial-gradient(circle, #99948b 2.2px, transparent 2.8px); }

figcaption { margin-top: 0.35rem; color: var(--muted-foreground); font-size: 0.75rem; }
