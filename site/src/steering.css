/* extra/sortable's lists lose their boxes, and each row's handle is spread over its fragment. */
.pieces { display: flex; flex: 1; flex-direction: column; margin: 0; padding: 0 }

/* The stone's rows rest on the bottom of their list, which is how it comes to grow upward. */
.stone-list { align-items: center; justify-content: end; gap: 0 }

.pieces :global(.sortable-row), .pieces :global(.sortable-gap) {
  flex: none;
  width: calc(var(--picture-width) * var(--unit));
  min-height: 0;
  padding: 0;
  border: 0;
  background: none;
  box-shadow: none;
  overflow: visible;
}

.pieces :global(.sortable-row:not(.lifted)) { position: relative }
.pieces :global(.sortable-row.lifted) { filter: drop-shadow(0 10px 12px #000a) }

.pieces :global(.sortable-gap) {
  /* With no slack for rounding, a fragment that's held just between two places would flicker. */
  margin-block: 1px;
  border-radius: 8px;
  background: #f3cd7a28;
  outline: 2px dashed #f3cd7a90;
  outline-offset: -2px;
}

.pieces :global(.sortable-handle) {
  position: absolute;
  inset: 0;
  z-index: 1;
  width: 100%;
  height: 100%;
  margin: 0;
  background: none;
}

.pieces :global(.sortable-handle::before) { content: none }
