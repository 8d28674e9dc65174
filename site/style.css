@import "stet/look";

@palette { color: #6f78e8 }

body { background: #070a1c; }

#chart { width: min(100%, 90dvh); aspect-ratio: 1; }
