small { display: block; color: var(--muted-foreground); }
.place { text-align: start; }
.reach { min-width: 8rem; }
.fault-table { --background: var(--card); }
