/* What changes with the shape of the screen is in style.css. */

ol { display: grid; grid-template-columns: repeat(3, 1fr); gap: 0.4rem; padding: 0; list-style: none; }

li {
  display: grid;
  margin: 0;
  padding: 0.45rem 0.2rem;
  border: 1px dashed color-mix(in srgb, var(--friend) 60%, transparent);
  border-radius: var(--radius);
  text-align: center;
  transition: background 0.3s, color 0.3s;
}

strong { color: var(--friend); }
span, em { font-size: clamp(0.72rem, 3vw, 0.82rem); }
em { font-style: normal; font-weight: 600; color: var(--muted-foreground); }

.on_course { border-style: solid; background: color-mix(in srgb, var(--friend) 16%, var(--background)); }
.on_course em { color: var(--friend); }
.kept { background: var(--friend); }
.kept :is(strong, span, em) { color: var(--background); }
.missed strong { text-decoration: line-through; }
.missed em { color: #ff8f85; }
