@import "stet/look";

@palette { color: #6f78e8 }

:root:has(.dark), .dark {
  --background: #070a1c;
  --foreground: #e9ecff;
  --card: #111634;
  --popover: #111634;
  --muted-foreground: #a4acd6;
  --secondary: #293058;
  --secondary-hover: #363f74;
  --muted: #1b2148;
  --accent: #232a55;
  --border: #293058;
  --primary: #b9c2ff;
  --primary-foreground: #0a0d22;
  --radius: 10px;
  --font-size: 15px;
  --font-heading: "Iowan Old Style", Palatino, Georgia, "Liberation Serif", serif;
}

/* These match the friends' colors on the chart, which are in friends.stet. */
.mira { --friend: rgb(255 134 184); }
.theo { --friend: rgb(104 232 184); }
.juno { --friend: rgb(255 222 102); }

h1, .briefing :is(h2, p), .controls p { margin: 0; }
h1, h2 { font-family: var(--font-heading); font-weight: 400; letter-spacing: 0; }
h1 { margin-inline-end: auto; font-size: 1.2rem; font-style: italic; color: var(--muted-foreground); }
h2 { font-size: clamp(1.5rem, 2.4vw, 2.1rem); }
dialog.roomy { width: min(44rem, 100% - 1.5rem); max-width: none; }
button { touch-action: manipulation; }

/* The buttons need the least column, so a narrow phone gives up its margins, or some of its chart. */
.observatory {
  --least-column: 21.9375rem;
  --gutter: clamp(0.25rem, (100vw - var(--least-column)) / 2, 0.75rem);

  display: grid;
  grid-template-columns: minmax(0, 1fr);
  gap: 0.5rem;
  max-width: 42rem;
  background: none;
  margin: auto;
  padding: 0.5rem var(--gutter) 1.5rem;
}

.observatory > header, .heading {
  display: flex;
  align-items: center;
  justify-content: space-between;
  gap: 0.5rem;
}

.briefing { display: grid; gap: 0.5rem; }
.advice, .score { color: var(--muted-foreground); }

/* A score that counts a plan may take two lines. They fit beside the title, so nothing below moves. */
.heading h2 { flex: none; }
.score { font-size: 0.875rem; line-height: 1; text-align: end; }
.score span { display: inline-block; }

#chart {
  width: calc(100% + 2 * var(--gutter));
  max-width: none;
  margin-inline: calc(-1 * var(--gutter));
  aspect-ratio: 1;
}

/* On a phone, the promises, the chart and the controls have to fit on the screen together. */
@media (max-width: 28rem) {
  #chart { margin-block: -0.5rem; }
}

/* In a wide window, the chart is as large as will fit, with everything else in a column beside it. */
@media (min-width: 50rem) and (orientation: landscape) {
  .observatory {
    grid-template:
      "chart ." 1fr
      "chart header"
      "chart briefing"
      "chart calendar"
      "chart controls"
      "chart ." 1fr / minmax(0, 100dvh) 27rem;
    justify-content: center;
    gap: clamp(0.5rem, 6dvh - 1.6rem, 1.5rem) clamp(0.5rem, 2vw, 3rem);
    max-width: none;
    min-height: 100dvh;
    padding: 0 1.5rem 0 0;
  }

  dl.shortcuts { display: grid; grid-template-columns: 1fr 1fr; column-gap: 2rem; }

  .observatory > header { grid-area: header; }
  .briefing { grid-area: briefing; gap: 0.75rem; }
  .calendar { grid-area: calendar; }
  .controls { grid-area: controls; }
  #chart { grid-area: chart; align-self: center; position: sticky; inset-block: 0; width: 100%; margin: 0; }
}

/* On a phone that's on its side, the calendar is the one to go below the screen. */
@media (min-width: 50rem) and (max-height: 34rem) {
  .observatory {
    grid-template-areas: "chart ." "chart header" "chart briefing" "chart controls" "chart calendar" "chart .";
    row-gap: 0;
  }

  .briefing { gap: 0.25rem; }
  .advice { font-size: 0.875rem; line-height: 1.2; }
  .controls { margin-block: 0.25rem 0.5rem; }
}

/* A smaller one has an upright phone's column, and its header is over the chart. */
@media (35rem <= width < 50rem) and (max-height: 34rem) {
  .observatory {
    grid-template:
      "header briefing" 2.75rem
      "chart briefing" auto
      "chart controls" auto
      "chart calendar" 1fr / minmax(0, calc(100dvh - 2.75rem)) var(--least-column);
    justify-content: center;
    gap: 0 0.25rem;
    max-width: none;
    padding: 0 0.5rem 0.5rem 0;
  }

  .observatory > header { grid-area: header; gap: 0; padding-inline-start: 0.5rem; }
  .observatory > header button { flex: none; }
  h1 { font-size: 0.9rem; line-height: 1.1; }
  .briefing { grid-area: briefing; gap: 0.25rem; }
  .advice { font-size: 0.875rem; line-height: 1.2; }
  .controls { grid-area: controls; margin-block: 0.25rem 0.5rem; }
  .calendar { grid-area: calendar; }
  #chart { grid-area: chart; align-self: start; position: sticky; inset-block-start: 0; width: 100%; margin: 0; }
}
