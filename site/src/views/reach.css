.totals { display: grid; grid-template-columns: repeat(4, auto); justify-content: space-between; gap: 0.25rem 0.75rem; margin: 0; }
.totals div { display: flex; flex-direction: column-reverse; justify-content: flex-end; }
.totals dt { display: flex; align-items: center; gap: 0.3rem; margin: 0; color: var(--muted-foreground); font-size: 0.78rem; font-weight: 400; }
.totals dd { margin: 0; font: 600 1.6rem / 1.2 var(--font-heading); }
.totals small { font-size: 0.85rem; font-weight: 400; }
.totals i { flex: none; width: 0.65rem; height: 0.65rem; border-radius: 50%; box-shadow: inset 0 0 0 1px #0003; }

.outcome { white-space: nowrap; }
.outcome:not([data-work="untouched"]) { color: var(--ink); }

.reach-bar { display: block; width: 100%; min-width: 7rem; height: 14px; overflow: visible; }
.mirrored { scale: -1 1; }
.track { fill: var(--border); }
.reach.add_ink { fill: #3f9d5e; }
.reach.rewrite { fill: #5b8ee0; }
.reach.held { fill: #eeab93; }
.name { fill: #d9a521; }
.name.reached { fill: var(--destructive); }

/* A round cap that ignores the strip's stretching makes a dot. */
.origin { stroke: var(--foreground); stroke-width: 7px; stroke-linecap: round; vector-effect: non-scaling-stroke; }

@media (max-width: 26rem) {
  .totals { grid-template-columns: 1fr 1fr; }
}
