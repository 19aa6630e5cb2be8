/* The parchment keeps its own colors in dark mode. */
.sheet {
  container-type: inline-size;
  padding: clamp(0.6rem, 2.4vw, 1.5rem) clamp(0.3rem, 1.6vw, 1.25rem);
  border-radius: 3px 6px 4px 7px;
  background: var(--parchment);
  box-shadow: inset 0 0 3rem #b98d4433, 0 1px 2px #3a2a1040, 0 10px 28px -12px #3a2a1066;
  color: var(--ink);
  user-select: none;
}

/* The extra ems are for the line numbers and the far margin. */
.lines { font-size: calc(100cqi / (var(--ems) + 2.4)); }

.line { display: flex; padding-inline-end: 0.7em; }

.line-number {
  flex: none;
  box-sizing: border-box;
  width: 2.6em;
  padding: 0.55em 0.7em 0;
  color: #77613a;
  font-size: 0.52em;
  line-height: 1.2;
  text-align: end;
}

/* The letters hang from a line that's scored into the parchment. */
.script {
  display: flex;
  flex: 1;
  flex-wrap: wrap;
  min-width: 0;
  background: linear-gradient(#8a6a3030, #8a6a3030) 0 0.35em / 100% 1px no-repeat;
}

.word { display: flex; flex-wrap: wrap; }
.space { flex: 1 0 0.34em; max-width: 1.5em; }
.letter { position: relative; display: flex; cursor: pointer; }
.letter:hover { background-color: #211a1222; }
.letter.preview { pointer-events: none; }

.letter.name { background-image: var(--gilding); }
.letter.undecided { background-image: var(--gilding-undecided); }
.letter.faulty { box-shadow: inset 0 0 0 1.5px var(--fault); border-radius: 0.14em; color: var(--fault); }
.letter.repaired { box-shadow: inset 0 0 0 1.5px var(--repaired); color: var(--repaired); }

.letter.selected { border-radius: 0.14em; background: var(--trace); color: #fff8e6; }

.script .traced { position: relative; }

.script .traced::after {
  content: "";
  position: absolute;
  inset: auto 0 0.16em;
  height: 1px;
  background: var(--trace);
}

/* A name that's in the way stands out from the rest of the reach. */
.script .name.traced::after { height: 0.2em; bottom: 0.1em; background: var(--fault); }

.pin {
  position: absolute;
  z-index: 1;
  top: -0.75em;
  left: 50%;
  translate: -50%;
  min-width: 1.35em;
  padding: 0 0.25em;
  border-radius: 1em;
  background: var(--fault);
  color: white;
  font: 700 clamp(0.45rem, 0.46em, 0.7rem) / 1.35 var(--font-sans);
  text-align: center;
  pointer-events: none;
}

.repaired .pin { background: var(--repaired); }

.legend {
  display: flex;
  flex-wrap: wrap;
  justify-content: center;
  gap: 0.2rem 0.75rem;
  margin: 0;
  padding: 0;
  color: var(--muted-foreground);
  font-size: 0.8rem;
  list-style: none;
}

.legend li { display: flex; align-items: center; gap: 0.35rem; margin: 0; }
.legend i { width: 0.9rem; height: 0.9rem; border-radius: 3px; box-shadow: inset 0 0 0 1px #0002; }
.legend .traced { background: linear-gradient(var(--parchment) 78%, var(--trace) 78%); }
.legend .name { background: var(--gold); }
.legend .undecided { background: var(--gilding-undecided), var(--parchment); }
.legend .faulty { background: var(--parchment); box-shadow: inset 0 0 0 1.5px var(--fault); }
.legend .repaired { background: var(--parchment); box-shadow: inset 0 0 0 1.5px var(--repaired); }
