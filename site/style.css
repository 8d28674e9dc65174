@import "stet/look";

@palette { color: #6f78e8 }

:root:has(.dark), .dark {
  --background: #070a1c;
  --foreground: #e9ecff;
  --card: #111634;
  --popover: #111634;
  --muted-foreground: #a4acd6;
  --secondary: #293058;
  --secondary-hover: #363f74;
  --muted: #1b2148;
  --accent: #232a55;
  --border: #293058;
  --primary: #b9c2ff;
  --primary-foreground: #0a0d22;
  --radius: 10px;
  --font-size: 15px;
  --font-heading: "Iowan Old Style", Palatino, Georgia, "Liberation Serif", serif;
}

/* These match the friends' colors on the chart, which are in friends.stet. */
.mira { --friend: rgb(255 134 184); }
.theo { --friend: rgb(104 232 184); }
.juno { --friend: rgb(255 222 102); }

h1, .briefing :is(h2, p), .controls p { margin: 0; }
h1, h2 { font-family: var(--font-heading); font-weight: 400; letter-spacing: 0; }
h1 { margin-inline-end: auto; font-size: 1.2rem; font-style: italic; color: var(--muted-foreground); }
h2 { font-size: clamp(1.5rem, 2.4vw, 2.1rem); }
dialog.roomy { width: min(44rem, 100% - 1.5rem); max-width: none; }
button { touch-action: manipulation; }

/* The page is one column, unless its shape, below, says otherwise. The least column is 351 pixels,
   which is what a phone 375 wide has between gutters of 0.75rem. No button may be smaller than it is
   there, so a narrower phone gives up its gutters, and a sideways one some of its chart. */
.observatory {
  --least-column: 21.9375rem;
  --gutter: clamp(0.25rem, (100vw - var(--least-column)) / 2, 0.75rem);

  display: grid;
  grid-template-columns: minmax(0, 1fr);
  gap: 0.5rem;
  max-width: 42rem;
  background: none;
  margin: auto;
  padding: 0.5rem var(--gutter) 1.5rem;
}

.observatory > header, .heading {
  display: flex;
  align-items: center;
  justify-content: space-between;
  gap: 0.5rem;
}

.briefing { display: grid; gap: 0.5rem; }
.advice, .score { color: var(--muted-foreground); }

/* A score that counts a plan may take two lines. They fit beside the title, so nothing below moves. */
.heading h2 { flex: none; }
.score { font-size: 0.875rem; line-height: 1; text-align: end; }
.score span { display: inline-block; }

#chart {
  width: calc(100% + 2 * var(--gutter));
  max-width: none;
  margin-inline: calc(-1 * var(--gutter));
  aspect-ratio: 1;
}

/* The shapes of screen. Every rule that depends on one is here, and not in a view's own sheet.

   Shape           Width             Height           Such as
   narrow          up to 28rem       any              an upright phone
   wide            50rem or more     under its width  a desktop, or a tablet on its side
   low             any               up to 34rem      a phone on its side, or a short window
   sideways        35rem or more     up to 34rem      a low screen with room for two columns
   small sideways  35rem up to 50rem up to 34rem      667 by 375
   large sideways  50rem or more     up to 34rem      844 by 390, which is wide too

   28, 34, 35 and 50rem are 448, 544, 560 and 800 pixels. A view's sheet comes after this one, so a
   rule here has to be more specific than the one that it overrides there. */

/* Wide or sideways: the chart is beside a column of everything else. */
@media (min-width: 50rem) and (orientation: landscape), (min-width: 35rem) and (max-height: 34rem) {
  .observatory { justify-content: center; max-width: none; }
  .observatory > header { grid-area: header; }
  .briefing { grid-area: briefing; }
  .calendar { grid-area: calendar; }
  .controls { grid-area: controls; }
  #chart { grid-area: chart; position: sticky; inset-block-start: 0; width: 100%; margin: 0; }
}

/* Wide: the chart is as large as will fit. */
@media (min-width: 50rem) and (orientation: landscape) {
  .observatory {
    grid-template:
      "chart ." 1fr
      "chart header"
      "chart briefing"
      "chart calendar"
      "chart controls"
      "chart ." 1fr / minmax(0, 100dvh) 27rem;
    gap: clamp(0.5rem, 6dvh - 1.6rem, 1.5rem) clamp(0.5rem, 2vw, 3rem);
    min-height: 100dvh;
    padding: 0 1.5rem 0 0;
  }

  .briefing { gap: 0.75rem; }
  #chart { align-self: center; inset-block-end: 0; }
  dl.shortcuts { display: grid; grid-template-columns: 1fr 1fr; column-gap: 2rem; }
}

/* Sideways: the calendar is the one to go below the screen. */
@media (min-width: 35rem) and (max-height: 34rem) {
  .briefing { gap: 0.25rem; }
  .advice { font-size: 0.875rem; line-height: 1.2; }
  .controls { margin-block: 0.25rem 0.5rem; }

  /* Large sideways: otherwise it's laid out as any wide screen is. */
  @media (min-width: 50rem) {
    .observatory {
      grid-template-areas: "chart ." "chart header" "chart briefing" "chart controls" "chart calendar" "chart .";
      row-gap: 0;
    }
  }

  /* Small sideways: it has an upright phone's column, and its header is over the chart. */
  @media (width < 50rem) {
    .observatory {
      grid-template:
        "header briefing" 2.75rem
        "chart briefing" auto
        "chart controls" auto
        "chart calendar" 1fr / minmax(0, calc(100dvh - 2.75rem)) var(--least-column);
      gap: 0 0.25rem;
      padding: 0 0.5rem 0.5rem 0;
    }

    .observatory > header { gap: 0; padding-inline-start: 0.5rem; }
    .observatory > header button { flex: none; }
    h1 { font-size: 0.9rem; line-height: 1.1; }
    .promises :is(span, em) { font-size: 0.72rem; }
    #chart { align-self: start; }
  }
}

/* Narrow or low: the promises, the chart and the controls have to fit on the screen together. */
@media (max-width: 28rem), (max-height: 34rem) {
  .promises li { padding-block: 0.2rem; line-height: 1.2; }
  .observatory .controls { gap: 0.25rem; padding: 0 0.375rem 0.125rem; }
  .controls .month-shown { line-height: 1.3; }
  .controls [role="status"] { padding-inline: 0.25rem; line-height: 1.3; }
  .controls :is(.clumps, .onward) { gap: 0.25rem; }
  .controls .onward button { gap: 0.25rem; font-size: 0.9375rem; }
}

/* Narrow or small sideways: in a phone's column, the sentence can take three lines, and five tools
   only fit in a row with their icons above their words. */
@media (max-width: 28rem), (35rem <= width < 50rem) and (max-height: 34rem) {
  .controls [role="status"] { min-height: 3lh; }
  .controls .tools button { flex-direction: column; gap: 0; height: 2.75rem; padding-block: 0; font-size: 0.875rem; line-height: 1.2; }
}

/* Narrow: the chart gives up the gaps above and below it. */
@media (max-width: 28rem) {
  #chart { margin-block: -0.5rem; }
}

/* Low: a shower's caption is cut down, to leave room for the sky. */
@media (max-height: 34rem) {
  .night h2 { font-size: 1.1rem; }
  .night .remark { display: none; }
}
