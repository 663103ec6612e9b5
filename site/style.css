@import "stet/look";

/* Everything is ink on paper. The one color is kept for trouble. */
@palette { color: #1d1b18; gray: warm; buttons: ink }

:root {
  --paper: light-dark(#f6f2e9, #191816);
  --shade: light-dark(#ebe5d7, #262420);
  --ink: light-dark(#1d1b18, #ece7db);
  --gray: light-dark(#645f56, #a8a295);
  --pale: light-dark(#d3ccbc, #45413a);
  --trouble: light-dark(#b8261a, #ff8672);

  --background: var(--paper);
  --card: var(--paper);
  --popover: var(--paper);
  --secondary: var(--shade);
  --muted: var(--shade);
  --accent: var(--shade);
  --foreground: var(--ink);
  --muted-foreground: var(--gray);
  --border: var(--pale);
  --ring: var(--ink);
  --destructive: var(--trouble);

  --radius: 0px;
  --serif: Charter, "Iowan Old Style", Georgia, "Liberation Serif", serif;
  --font-heading: var(--serif);
  --font-sans: "Helvetica Neue", Helvetica, Arial, "Liberation Sans", sans-serif;
  --toolbar-height: 3.25rem;

  /* A row that is scrolled to has to clear the toolbar and the column heads. */
  scroll-padding-block: calc(var(--toolbar-height) + 4rem) 2rem;
}

main {
  max-width: 82rem;
  margin-inline: auto;
  padding: 0 clamp(1rem, 3vw, 2rem) 4rem;
  font-variant-numeric: lining-nums tabular-nums;
}

button, input, select, textarea { box-shadow: none }

.trouble { color: var(--trouble) }

.caps, .cues th {
  font: 700 0.6875rem/1.4 var(--font-sans);
  letter-spacing: 0.08em;
  text-transform: uppercase;
}

.toast { border: 1px solid var(--ink); background: var(--paper) }
.toast[data-kind="error"] { border-color: var(--trouble); color: var(--trouble) }

/* These are the dialogs that take cues in and out. */
dialog.transfer { width: 48rem; max-width: calc(100vw - 2rem) }
dialog.transfer.slim { width: 26rem }
.transfer h2 { padding-bottom: 0.5rem; border-bottom: 4px double var(--ink); font: 700 1.5rem var(--serif) }
.transfer p { margin-bottom: 0; overflow-wrap: anywhere }
.transfer textarea { height: min(18rem, 35vh); font: 0.8125rem/1.5 ui-monospace, monospace; field-sizing: fixed }
.transfer .pair { display: flex; flex-wrap: wrap; gap: 1rem }
.transfer .pair > label { flex: 1 1 11rem }
.transfer .pair > label:first-child { flex: 8 1 18rem }

/* The rest restyles extra/data_table, which is ruled like a newspaper's and scrolls with the page. */
.cues.data-table {
  overflow: visible;
  max-height: none;
  border: 0;
}

.cues th {
  top: var(--toolbar-height);
  padding-inline: 0.625rem;
  background: var(--paper);
  color: var(--ink);
  border-bottom: 1px solid var(--ink);
}

.cues th .table-sort { letter-spacing: inherit; text-transform: inherit }
.cues th:first-child { padding-inline-start: 0 }
.cues tr { --row-background: var(--paper) }

.cues td {
  padding: 0.375rem 0.625rem;
  overflow: visible;
  white-space: normal;
  vertical-align: middle;
}

/* In a narrower window, a cue's chart goes under its words. */
@media (width < 76rem) {
  .cues :is(table, thead, tbody, th, td) { display: block; width: auto; min-width: 0; max-width: none; height: auto }
  .cues thead { position: sticky; top: var(--toolbar-height); z-index: 2; background: var(--paper) }
  .cues :is(th, td) { position: static; border: 0; box-shadow: none; padding-block: 0.25rem }

  .cues tr {
    display: grid;
    grid-template:
      "number times words pace excess remedy"
      "number times chart pace excess remedy" / 3.75rem 6rem minmax(0, 1fr) 5rem 6rem 8.5rem;
    align-items: center;
    height: auto;
    border-bottom: 1px solid var(--pale);
  }

  .cues thead tr { border-color: var(--ink) }
  .cues tr.group { display: block; border: 0 }
  .cues tr > :nth-child(1) { grid-area: number }
  .cues tr > :nth-child(2) { grid-area: times }
  .cues tr > :nth-child(3) { grid-area: words }
  .cues tr > :nth-child(4) { grid-area: chart; max-width: 28rem; padding-top: 0.625rem }
  .cues tr > :nth-child(5) { grid-area: pace }
  .cues tr > :nth-child(6) { grid-area: excess }
  .cues tr > :nth-child(7) { grid-area: remedy }
  .cues th:nth-child(3) { grid-row: 1 / -1 }
  .cues th:nth-child(4) { display: none }
}

/* The toolbar takes two lines from here down. */
@media (width < 62rem) {
  :root { --toolbar-height: 5.75rem }
}

/* On a touch screen its buttons are larger, so it does that sooner. */
@media (width < 76rem) and (pointer: coarse) {
  :root { --toolbar-height: 6.5rem }
}

/* On a phone, the figures go under the chart too. */
@media (width < 52rem) {
  .cues :is(th, td) { padding-inline: 0 }

  .cues tr {
    grid-template:
      "words words words words number"
      "chart chart chart chart chart"
      "times pace excess remedy remedy" / 5rem 1fr 1.2fr 6rem 2rem;
    padding-block: 0.375rem;
  }

  /* The headings keep to the figures' columns, but take the room that they need from "No." */
  .cues thead tr {
    grid-template-columns:
      minmax(max-content, 5rem) minmax(max-content, 1fr) minmax(max-content, 1.2fr) 6rem minmax(0, 2rem);
    padding-block: 0;
  }

  .cues th:nth-child(1) { grid-area: times; justify-self: start }
  .cues th:is(:nth-child(2), :nth-child(3)) { display: none }
  .cues tr > :nth-child(6) { padding-inline-start: 0.375rem }
  .cues tr > :nth-child(7) { padding-inline-start: 0.875rem }
}

/* On a small phone, the toolbar's buttons close up, and the remedy gives the figures more room. */
@media (width < 26rem) {
  .toolbar button { min-width: 2rem; padding-inline: 0.375rem; font-size: 0.875rem }
  .cues tbody tr { grid-template-columns: 5rem 1fr 1.35fr 4rem 2rem }

  .cues thead tr {
    grid-template-columns:
      minmax(max-content, 5rem) minmax(max-content, 1fr) minmax(max-content, 1.35fr) 4rem 2rem;
  }
}
