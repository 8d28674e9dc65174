.controls {
  display: grid;
  gap: 0.6rem;
  padding: 0.8rem 0.9rem 0.5rem;
  border: 1px solid var(--border);
  border-radius: 14px;
  background: var(--card);
}

/* This has room for its longest message, so that the buttons below it stay put. */
[role="status"] { min-height: 2lh; font-size: 0.875rem; }

@media (max-width: 28rem) {
  [role="status"] { order: 1; }
}

.choices, .aims, .tools { display: flex; flex-wrap: wrap; gap: 0.35rem; }
.aims { margin-inline-start: auto; }
.tools { justify-content: space-around; }

.choices button { height: 2.4rem; border: 1px solid #454f8a; background: transparent; }
.choices button:enabled:hover { border-color: var(--foreground); }
.choices button[aria-pressed="true"] { background: var(--foreground); color: var(--background); }
.clump { width: 2.4rem; padding: 0; border-radius: 50%; font-weight: 700; }

.primary { height: 2.9rem; font-size: 1rem; font-weight: 600; }
