main {
  --field-height: max(36.25rem, 100dvh - var(--header-height));
  --side-width: 392px;
  --chart-margin: 20px;
  display: grid;
  grid-template:
    "hillside clue" auto
    "hillside desk" auto
    "hillside chart" minmax(0, 1fr) / minmax(0, 1fr) var(--side-width);
  align-items: start;
  gap: 10px;
  box-sizing: border-box;
  max-width: var(--page-width);
  margin-inline: auto;
  padding-inline: var(--gutter);
}

.hillside { display: grid; grid-area: hillside; align-self: stretch }
.desk { grid-area: desk }
.chart { grid-area: chart; margin-bottom: var(--chart-margin) }
.clue { grid-area: clue; margin-top: 8px }

.riddle { margin: 6px 0; font: italic 1.4rem / 1.25 var(--font-heading); overflow-wrap: anywhere }
.riddle small { color: var(--gold); font: 0.8rem var(--font-sans); white-space: nowrap }

/* Both texts take up room, so that the stone doesn't jump when one replaces the other. */
.advice { display: grid; color: var(--mist) }
.advice p { grid-area: 1 / 1; margin: 0 }
.unseen { visibility: hidden }

.sheet { --close-inset: 8px; padding: 14px 16px }
.sheet::backdrop { background: none; backdrop-filter: none }

.onward { display: flex; flex-wrap: wrap; align-items: center; gap: 6px 12px; margin-top: 10px }

/* The page has one height whatever the stone reads, or the stone would move with it. So when the
   reading needs more room, the chart gives way and scrolls. */
@media (width >= 1100px) {
  main { height: var(--field-height) }
  .chart { box-sizing: border-box; max-height: calc(100% - var(--chart-margin)); overflow-y: auto }
}

/* In one column, the landscape is only behind the stone. */
@media (width < 1100px) {
  main {
    --field-height: max(520px, min(100svh - 250px, 700px));
    grid-template: "clue" "hillside" "desk" "chart" / minmax(0, 1fr);

    /* This leaves room for the way on, where that lies along the foot of the window. */
    --chart-margin: 72px;
  }

  .hillside { position: relative; margin-inline: calc(-1 * var(--gutter)); padding-inline: 6px }
  .clue { margin-top: 0 }
  .riddle { font-size: 1.2rem }
  .onward { z-index: 3; justify-content: center }
}

@media (700px <= width < 1100px) {
  main { grid-template: "clue clue" "hillside hillside" "desk chart" / 1fr var(--side-width) }

  /* The desk may be below the window, and the way on shouldn't be missed. */
  .onward { position: fixed; inset: auto 0 0; padding: 10px; background: #0b1220 }
}

/* On a phone the whole game is in the window, and the stone is scaled to the height that's left. */
@media (width < 700px) {
  main {
    --field-height: 100cqh;
    position: relative;
    flex: 1;
    grid-template: "clue" auto "hillside" minmax(340px, 1fr) "desk" auto / minmax(0, 1fr);
    gap: 4px;
    width: 100%;
    padding-bottom: 4px;
  }

  .chart { display: none }
  .clue, .desk { padding: 5px 10px; border-radius: 12px }
  .riddle { margin: 1px 0; font-size: 1.05rem; line-height: 1.15 }
  .advice { font-size: 0.75rem; line-height: 1.2 }

  /* A hint takes the advice's place. */
  main:has(:global(.hint p)) .advice { opacity: 0 }

  /* The way on is at the foot of the tray, which a restored stone leaves all but empty. */
  .onward {
    position: absolute;
    inset: auto auto calc(var(--tools-height) + 8px) 0;
    grid-area: hillside;
    width: 132px;
    text-align: center;
  }
}

@media (width < 380px) {
  .advice { min-height: 2lh }
}
