.names { margin: 0 -0.5rem; padding: 0; list-style: none; outline: none; }
.names li { display: flex; align-items: center; justify-content: space-between; gap: 0.5rem; margin: 0; padding: 0.2rem 0.5rem; border-radius: var(--radius); }
.names li[aria-current] { background: var(--selected); }
.word { display: grid; grid-template-columns: 1fr; gap: 0; justify-items: start; min-width: 0; line-height: 1.2; text-align: start; }
.word small { color: var(--muted-foreground); }
.script-word { font-size: 1.15rem; overflow-wrap: anywhere; }
.segmented { flex: none; }
.protect[aria-pressed="true"] { background: var(--gold); color: var(--ink); }
