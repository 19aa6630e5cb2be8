.rulings { display: grid; gap: 0.3rem; }
.rulings label { grid-template-columns: minmax(0, 1fr) 11.5rem; align-items: center; }
.rulings small { margin-inline-start: 0.2rem; color: var(--muted-foreground); font-weight: 400; white-space: nowrap; }
.is-needed small { color: var(--warning); font-weight: 600; }
.is-needed select { border-color: var(--warning-mark); }
