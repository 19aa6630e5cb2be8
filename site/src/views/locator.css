.locator { display: grid; grid-template-columns: repeat(3, minmax(0, 1fr)); gap: 0.5rem; }

.loupe { display: grid; gap: 0.35rem; margin: 0; }

.glass {
  display: flex;
  flex-wrap: wrap;
  justify-content: center;
  max-height: 10rem;
  overflow-y: auto;
  padding: 0.7rem 0.5rem 0.4rem;
  border-radius: var(--radius);
  background: var(--parchment);
  box-shadow: inset 0 0 1.5rem #b98d4440;
  color: var(--ink);
  font-size: 3.2rem;
  user-select: none;
}

figcaption { display: flex; justify-content: space-between; gap: 1rem; margin: 0; font-size: 0.9rem; }
figcaption strong { color: var(--foreground); }

.outlook { margin: 0; font-size: 0.9rem; }
.outlook strong { white-space: nowrap; color: var(--destructive); }
