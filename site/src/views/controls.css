.controls {
  display: grid;
  gap: 0.6rem;
  padding: 0.8rem 0.9rem 0.5rem;
  border: 1px solid var(--border);
  border-radius: 14px;
  background: var(--card);
}

.months { display: flex; align-items: center; border-radius: var(--radius); background: var(--muted); }
.months p { flex: 1; font-size: 0.875rem; line-height: 1.15; text-align: center; }
.months button { gap: 0.125rem; height: 2.4rem; padding-inline: 0.375rem; }
.ahead { background: #1d4272; font-weight: 600; }

/* This has room for its longest message, so that the buttons below it stay put. */
[role="status"] { min-height: 2lh; font-size: 0.875rem; }

.choices, .aims, .tools { display: flex; flex-wrap: wrap; gap: 0.35rem; }
.clumps { display: contents; }
.aims { margin-inline-start: auto; }
.tools { justify-content: space-around; }

.choices button { height: 2.4rem; border: 1px solid #454f8a; background: transparent; }
.choices button:enabled:hover { border-color: var(--foreground); }
.choices button[aria-pressed="true"] { background: var(--foreground); color: var(--background); }
.clump { width: 2.4rem; padding: 0; border-radius: 50%; font-weight: 700; }

.primary { height: 2.9rem; font-size: 1rem; font-weight: 600; }

/* A phone only has room for three more rows of buttons. So when the clumps fill the first, the aims share
   the second with the main button, whose least width leaves room for just them. */
@media (max-width: 28rem), (max-height: 34rem) {
  .controls { display: flex; flex-wrap: wrap; gap: 0.25rem; padding: 0.375rem 0.375rem 0.125rem; }
  .months, [role="status"], .tools { width: 100%; }
  [role="status"] { padding-inline: 0.25rem; line-height: 1.3; }
  .choices { display: contents; }
  .clumps { display: flex; gap: 0.25rem; min-width: 0; }
  .clump { flex: 0 1 auto; min-width: 0; }

  .primary {
    flex: 1 1 calc(100% - 12rem);
    gap: 0.25rem;
    height: auto;
    min-height: 2.9rem;
    padding: 0 0.25rem;
    font-size: 0.9375rem;
    line-height: 1.15;
    white-space: normal;
  }
}

@media (max-width: 28rem) {
  [role="status"] { min-height: 3lh; }
}
