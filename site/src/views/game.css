main {
  --field-height: max(600px, 100dvh - 68px);
  display: grid;
  grid-template:
    "hillside clue" auto
    "hillside desk" auto
    "hillside chart" 1fr / 1fr 392px;
  align-items: start;
  gap: 10px;
  box-sizing: border-box;
  max-width: 1320px;
  margin-inline: auto;
  padding-inline: 20px;
}

.hillside { grid-area: hillside }
.desk { grid-area: desk }
.chart { grid-area: chart; margin-bottom: 20px }
.clue { grid-area: clue; margin-top: 8px }

.riddle { margin: 6px 0; font: italic 1.4rem / 1.25 var(--font-heading) }
.riddle small { color: var(--gold); font: 0.8rem var(--font-sans); white-space: nowrap }
.advice { margin: 0; color: var(--mist) }

.onward { display: flex; flex-wrap: wrap; align-items: center; gap: 6px 12px; margin-top: 10px }
