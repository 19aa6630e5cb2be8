.text-tools { --gap: 0.15rem; }
.passage-field { height: min(24rem, 42dvh); max-height: none; field-sizing: fixed; font-size: 1.15rem; line-height: 1.5; }
.text-summary { margin: 0; font-size: 0.9rem; }
.effects { max-height: 7rem; margin: 0; overflow-y: auto; font-size: 0.9rem; }
.effects:empty { display: none; }
