.library { flex: 0 1 auto; min-width: 0; max-width: 20rem; }
.open-title { overflow: hidden; text-overflow: ellipsis; white-space: nowrap; }
form p { margin: 0; font-size: 0.9rem; }
footer .ghost { margin-inline-end: auto; }
