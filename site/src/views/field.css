/* --unit is the length of one of a picture's units. The loose fragments need room between them,
   so they may be smaller than those on the stone. */
.field {
  --button: 32px;
  --button-gap: 6px;

  /* The last limit leaves room beside the stone for two columns of labels. */
  --largest-unit: min(1.45px, (100cqw - 280px) / 370, (100cqw - 110px) / 516);

  /* The height that the stone leaves free, so that a hint hides none of it. */
  --spare-height: 50px;
  --tray-spare-height: 84px;
  container-type: inline-size;
  display: grid;
  grid-template-columns: auto minmax(0, 1fr);
}

.tray {
  --unit: min(var(--largest-unit) * 0.8, (var(--field-height) - var(--tray-spare-height)) / (var(--full-height) + var(--pieces) * 42));
  display: flex;
  flex-direction: column;
  margin-block: 8px 20px;
  padding-bottom: 0;
}

.stone {
  --unit: min(var(--largest-unit), (var(--field-height) - var(--ground) - var(--spare-height)) / var(--tallest));
  display: flex;
  grid-area: 1 / 2;
  padding-bottom: var(--ground);
}

section { position: relative }

.foot {
  position: absolute;
  inset: auto 0 var(--ground);
  width: calc(300 * var(--unit));
  margin-inline: auto;
  pointer-events: none;
}

.note {
  position: absolute;
  margin: 0;
  color: var(--mist);
  text-align: center;
  pointer-events: none;
}

.tray .note { inset: 45% 16px auto }

.stone .note {
  inset: auto 0 var(--ground);
  display: grid;
  place-items: center;
  box-sizing: border-box;
  width: calc(184 * var(--unit));
  height: calc(260 * var(--unit));
  margin-inline: auto;
  padding: 12px;
  border: 2px dashed #f1eee260;
  border-radius: 45% 45% 6px 6px / 18% 18% 6px 6px;
  color: var(--chalk);
}

.tray > :global(ul) {
  gap: calc(42 * var(--unit));
  width: calc(200 * var(--unit) + 2 * (var(--button) + var(--button-gap)));
  padding-block: calc(24 * var(--unit));
}

section :global(.sortable-handle:hover) + .piece .body { filter: brightness(1.12) }
section :global(.lifted) :is(.buttons, .annotations) { display: none }

.piece { position: relative; flex: 1; margin-bottom: calc(var(--lift) * var(--unit)) }
.body { position: relative }
.spinning { animation: spin 0.35s ease-out }

@keyframes spin {
  from { rotate: -180deg }
  50% { scale: 0.85 }
}

.number {
  position: absolute;
  top: 50%;
  left: 21%;
  translate: -50% -50%;
  color: #23272b;
  font: italic 600 max(11px, 14 * var(--unit)) var(--font-heading);
}

.buttons {
  position: absolute;
  top: 50%;
  left: calc(100% + var(--button-gap));
  display: flex;
  gap: var(--button-gap);
  translate: 0 -50%;
  transition: opacity 0.6s;
}

.buttons button {
  width: var(--button);
  height: var(--button);
  min-height: 0;
  padding: 0;
  border: 1px solid #ffffff26;
  border-radius: 50%;
  background: #0d152699;
  color: var(--chalk);
}

.buttons button:hover { border-color: var(--gold); color: var(--gold) }

.restored .stone {
  --cut: #ffe29a;
  --cut-light: drop-shadow(0 0 1px #3a2300) drop-shadow(0 0 5px #e88f10);
}

.restored .stone .piece .buttons:not(:hover, :has(:focus-visible)) { opacity: 0.3 }
.tray { transition: background 2s, border-color 2s }
.restored .tray { border-color: transparent; background: transparent }
.restored .tray :is(h2, .note) { opacity: 0 }

.tools { grid-area: 1 / 2; align-self: end; position: relative; padding-bottom: 10px }

.hint {
  grid-area: 1 / 2;
  place-self: start center;
  position: relative;
  z-index: 2;
  pointer-events: none;

  /* When it's scrolled to, it stops short of any notice at the top of the window. */
  scroll-margin-block: 52px 8px;
}

.hint p {
  margin: 8px 8px 0;
  padding: 6px 14px;
  border-radius: 16px;
  background: var(--gold);
  color: #1b2228;
  font-weight: 600;
}

.hinted :global(.rim) { stroke: var(--gold); stroke-width: 4 }
.hinted { filter: drop-shadow(0 0 8px #f3cd7aaa) }

/* The gap for a dragged fragment may not fit its list, and mustn't stretch the field or the page. */
@media (width >= 700px) {
  .field { grid-template-rows: var(--field-height) }
  .tray { overflow-y: clip }
}

@media (width < 700px) {
  .field {
    --button: 29px;
    --button-gap: 2px;
    --largest-unit: min((100vw - 146px) / 438, (100vw - 84px) / 516);

    /* The stone is off center, as its buttons need more room than its labels. */
    --offset: max(0px, 62px - 78 * var(--largest-unit));
    --ground: 10px;

    /* Here a hint is above the field, and the tools have a row of their own. */
    --spare-height: calc(12px + 44px);
    --tray-spare-height: calc(6px + 44px);
    container-type: size;
    grid-template-rows: minmax(0, 1fr) auto;
  }

  .tray { margin-block: 0; padding: 0 4px; border-radius: 12px }
  .tray h2 { position: absolute; width: 1px; height: 1px; overflow: hidden; clip-path: inset(50%) }
  .stone .buttons { height: clamp(24px, 100%, var(--button)) }
  .stone .buttons button { height: 100% }
  .stone { padding-right: var(--offset) }
  .stone .note, .foot { right: var(--offset) }
  .stone .note { min-width: 96px; min-height: 120px; padding: 6px; font-size: 0.8rem }
  .tools { grid-area: 2 / 1 / auto / span 2; padding-block: 1px }

  .hint {
    position: absolute;
    inset: auto 0 calc(100% + 4px);
    display: grid;
    grid-area: auto;
    place-self: auto;
    justify-content: center;
  }

  .hint p { margin-top: 0; padding: 3px 12px; font-size: 0.8rem; line-height: 1.15 }
}
