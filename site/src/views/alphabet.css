.glyph { width: auto; height: 1.36em; overflow: visible; pointer-events: none; }
.glyph path { fill: none; stroke: currentColor; stroke-linecap: round; stroke-linejoin: round; }
.glyph .broad { fill: currentColor; stroke-width: 0.6; }
.glyph .fine { stroke-width: 2.6; }
.glyph .crown { stroke-width: 1.3; }
.glyph text { fill: currentColor; font: 46px var(--font-heading); text-anchor: middle; }
