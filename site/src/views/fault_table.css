small { display: block; color: var(--muted-foreground); }
.place { min-width: 8.75rem; white-space: normal; }
.reach { width: 8.5rem; margin-inline-start: auto; }
.date { white-space: nowrap; }
