/* What changes with the shape of the screen is in style.css. */

.night {
  inset: 0;
  width: 100%;
  max-width: none;
  height: 100dvh;
  max-height: none;
  margin: 0;
  padding: 0;
  border: 0;
  border-radius: 0;
  background: #040618;
}

@media (prefers-reduced-motion: no-preference) {
  .night { animation: dusk 0.9s; }
}

@keyframes dusk { from { opacity: 0; } }

canvas { position: absolute; inset: 0; width: 100%; height: 100%; }

.caption {
  position: absolute;
  inset: auto 0 0;
  display: grid;
  place-content: center;
  justify-items: center;
  gap: 0.2rem;
  min-height: 23%;
  padding: 0 1rem 0.8rem;
  text-align: center;
}

h2, p, button { margin: 0; }
.strength { color: var(--muted-foreground); }
.remark { margin-bottom: 0.5rem; color: var(--friend); font: italic 1.15rem var(--font-heading); }

.verdict {
  position: absolute;
  inset: 34% 1rem auto;
  display: grid;
  justify-items: center;
  font-size: 2.6rem;
  text-align: center;
  text-shadow: 0 1px 12px #040618;
}

.verdict p { font: clamp(1.15rem, 2.4vw, 1.7rem) var(--font-heading); text-wrap: balance; }

/* The shower has the sky to itself for a moment. */
@media (prefers-reduced-motion: no-preference) {
  .verdict { animation: dusk 1s 1.2s backwards; }
}
