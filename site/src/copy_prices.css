.sources { max-height: 50dvh; overflow-y: auto }
.sources li { padding: 0 }
.sources button { display: flex; justify-content: space-between; gap: 1rem; width: 100%; padding: 0.6rem 0.5rem; outline-offset: -2px }
.sources button:hover { background: var(--muted) }
.sources span { overflow-wrap: anywhere }
.sources .muted { flex: none }
