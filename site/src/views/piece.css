.piece { position: relative; flex: 1; margin-bottom: calc(var(--lift) * var(--unit)) }
.body { position: relative }
.spinning { animation: spin 0.35s ease-out }

@keyframes spin {
  from { rotate: -180deg }
  50% { scale: 0.85 }
}

.number {
  position: absolute;
  top: 50%;
  left: 21%;
  translate: -50% -50%;
  color: #23272b;
  font: italic 600 max(11px, 14 * var(--unit)) var(--font-heading);
}

.buttons {
  position: absolute;
  top: 50%;
  left: calc(100% + var(--button-gap));
  display: flex;
  gap: var(--button-gap);
  translate: 0 -50%;
  transition: opacity 0.6s;
}

.buttons button {
  width: var(--button);
  height: var(--button);
  min-height: 0;
  padding: 0;
  border: 1px solid #ffffff26;
  border-radius: 50%;
  background: #0d152699;
  color: var(--chalk);
}

.buttons button:hover { border-color: var(--gold); color: var(--gold) }

.settled .buttons:not(:hover, :has(:focus-visible)) { opacity: 0.3 }

.hinted :global(.rim) { stroke: var(--gold); stroke-width: 4 }
.hinted { filter: drop-shadow(0 0 8px #f3cd7aaa) }

/* These classes are extra/sortable's, as steering.stet says. */
:global(.sortable-handle:hover) + .piece .body { filter: brightness(1.12) }
:global(.lifted) :is(.buttons, .annotations) { display: none }

@media (width < 700px) {
  .stacked .buttons { height: clamp(24px, 100%, var(--button)) }
  .stacked .buttons button { height: 100% }
}
