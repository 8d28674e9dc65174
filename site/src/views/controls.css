/* What changes with the shape of the screen is in style.css. */

/* There are always three rows of buttons, so the last stays put. When the clumps fill the first, the
   aims share the second with the main button. */
.controls {
  display: flex;
  flex-wrap: wrap;
  gap: 0.6rem 0.35rem;
  padding: 0 0.9rem 0.5rem;
  border: 1px solid var(--border);
  border-radius: 14px;
  background: var(--card);
}

.month-shown, [role="status"], .tools { width: 100%; }

.month-shown {
  border-radius: 0 0 8px 8px;
  background: var(--muted);
  font-size: 0.875rem;
  font-weight: 600;
  text-align: center;
}

.ahead { background: rgb(96 176 255); color: var(--background); }

/* This has room for its longest message, so that the buttons below it stay put. */
[role="status"] { min-height: 2lh; font-size: 0.875rem; }

.clumps { display: flex; gap: 0.35rem; min-width: 0; }
.aims, .tools { display: flex; flex-wrap: wrap; }
.aims { align-items: center; gap: 0.35rem; margin-inline-start: auto; }
.tools button { flex: auto; gap: 0.25rem; padding-inline: 0.25rem; }

:is(.clumps, .aims) button { height: 2.4rem; border: 1px solid #454f8a; background: transparent; }
:is(.clumps, .aims) button:enabled:hover { border-color: var(--foreground); }
:is(.clumps, .aims) button[aria-pressed="true"] { background: var(--foreground); color: var(--background); }
.clump { flex: 0 1 auto; width: 2.4rem; min-width: 0; padding: 0; border-radius: 50%; font-weight: 700; }

/* The aims and a gap take about 11.2rem, and with one clump too, about 14. 12rem is between those,
   so this can share a row with just the aims, but never moves up beside the clumps. */
.onward { display: flex; flex: 1 1 calc(100% - 12rem); gap: 0.35rem; }

.onward button {
  flex: 1;
  height: auto;
  min-height: 2.9rem;
  padding: 0 0.25rem;
  font-size: 1rem;
  font-weight: 600;
  line-height: 1.15;
  white-space: normal;
}

#play-to { border: 1px solid var(--primary); background: transparent; color: var(--primary); }
#play-to:hover { background: var(--accent); }

/* "Play to" takes its room from the main button alone. Beside the aims, each has just enough for the
   longest month's name. */
.onward:has(#play-to) { container-type: inline-size; min-width: 9rem; }

/* Beside the aims, the two get at most 233 pixels on a narrow screen, and 241 on a large sideways one.
   14.75rem, or 236, is between those, so the words shrink on any upright phone, but not on that. */
@container (max-width: 14.75rem) {
  .onward:has(#play-to) button { padding: 0; font-size: 0.8125rem; }
  .back { display: none; }
}
