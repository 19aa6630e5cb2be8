.rulings { display: grid; gap: 0.3rem; }
.rulings label { display: flex; align-items: center; justify-content: space-between; gap: 0.5rem; }
.rulings select { flex: none; width: 11.5rem; }
.rulings small { margin-inline-start: 0.2rem; color: var(--muted-foreground); font-weight: 400; white-space: nowrap; }
.is-needed small { color: var(--warning); font-weight: 600; }
.is-needed select { border-color: var(--warning-mark); }
