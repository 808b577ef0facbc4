.tray {
  --unit: var(--tray-unit);
  position: relative;
  display: flex;
  grid-area: tray;
  flex-direction: column;
  margin-block: 8px 20px;
  padding-bottom: 0;
  transition: background 2s, border-color 2s;
}

.tray > :global(ul) {
  gap: calc(var(--tray-gap) * var(--unit));
  width: calc(var(--picture-width) * var(--unit) + 2 * (var(--button) + var(--button-gap)));
  padding-block: calc(24 * var(--unit));
}

.note {
  position: absolute;
  inset: 45% 16px auto;
  margin: 0;
  color: var(--mist);
  text-align: center;
  pointer-events: none;
}

.faded { border-color: transparent; background: transparent }
.faded :is(h2, .note) { opacity: 0 }

/* The gap for a dragged fragment may not fit the list, and mustn't stretch the page. */
@media (width >= 700px) {
  .tray { overflow-y: clip }
}

@media (width < 700px) {
  .tray { margin-block: 0; padding: 0 4px; border-radius: 12px }
}
