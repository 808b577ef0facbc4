main {
  --field-height: max(600px, 100dvh - 68px);
  display: grid;
  grid-template:
    "hillside clue" auto
    "hillside desk" auto
    "hillside chart" 1fr / minmax(0, 1fr) 392px;
  align-items: start;
  gap: 10px;
  box-sizing: border-box;
  max-width: 1320px;
  margin-inline: auto;
  padding-inline: 20px;
}

.hillside { display: grid; grid-area: hillside; align-self: stretch }
.desk { grid-area: desk }
.chart { grid-area: chart; margin-bottom: 20px }
.clue { grid-area: clue; margin-top: 8px }

.riddle { margin: 6px 0; font: italic 1.4rem / 1.25 var(--font-heading); overflow-wrap: anywhere }
.riddle small { color: var(--gold); font: 0.8rem var(--font-sans); white-space: nowrap }

/* Both texts take up room, so that the stone doesn't jump when one replaces the other. */
.advice { display: grid; color: var(--mist) }
.advice p { grid-area: 1 / 1; margin: 0 }
.unseen { visibility: hidden }

.onward { display: flex; flex-wrap: wrap; align-items: center; gap: 6px 12px; margin-top: 10px }

/* In one column, the landscape is only behind the stone. */
@media (width < 1100px) {
  main {
    --field-height: max(520px, min(100svh - 250px, 700px));
    grid-template: "clue" "hillside" "desk" "chart" / minmax(0, 1fr);
    padding-inline: 10px;
  }

  .hillside { position: relative; margin-inline: -10px; padding-inline: 6px }
  .clue { margin-top: 0 }
  .riddle { font-size: 1.2rem }
  .chart { margin-bottom: 72px }

  /* The desk may be below the window, and the way on shouldn't be missed. */
  .onward {
    position: fixed;
    inset: auto 0 0;
    z-index: 3;
    justify-content: center;
    padding: 10px;
    background: #0b1220;
  }
}

@media (700px <= width < 1100px) {
  main { grid-template: "clue clue" "hillside hillside" "desk chart" / 1fr 392px }
}
