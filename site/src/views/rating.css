.rating { display: inline-flex; gap: 0.15em; color: #5b649c; }
.rating :global(svg) { width: 1em; height: 1em; }
.earned { color: #ffde66; }
.earned :global(svg) { fill: currentColor; }
