#inspector { scroll-margin: 0.75rem; outline: none; }

.fault-title { display: flex; margin: 0; align-items: center; gap: 0.6rem; }
.fault-title h2, .what { flex: 1; min-width: 0; }
.what { display: grid; line-height: 1.25; }
.what small { color: var(--muted-foreground); }

.fault-number {
  min-width: 1.5rem;
  padding: 0 0.3rem;
  border-radius: 1rem;
  background: var(--fault);
  color: white;
  font-size: 0.8rem;
  font-weight: 700;
  line-height: 1.5rem;
  text-align: center;
}

.explanation { margin: 0; }
.governing { padding-inline-start: 0.6rem; border-inline-start: 3px solid var(--trace); overflow-wrap: anywhere; }
.pair { display: grid; grid-template-columns: repeat(2, minmax(0, 1fr)); gap: 0.5rem; }
.usual { margin-top: -0.4rem; }

.fault-list { margin: 0 -0.5rem; padding: 0; list-style: none; }
.fault-list li { margin: 0; }
.fault-row { display: grid; grid-template-columns: 1fr; gap: 0.3rem; width: 100%; padding: 0.5rem; border-radius: var(--radius); text-align: start; }
.fault-row:hover { background: var(--muted); }
.fault-row[aria-current] { background: var(--selected); }
