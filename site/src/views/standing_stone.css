.stone {
  --unit: var(--stone-unit);
  position: relative;
  display: flex;
  grid-area: stone;
  padding-bottom: var(--foot-room);
}

.restored {
  --cut: #ffe29a;
  --cut-light: drop-shadow(0 0 1px #3a2300) drop-shadow(0 0 5px #e88f10);
}

.foot, .note {
  position: absolute;
  inset: auto 0 var(--foot-room);
  margin: 0 auto;
  pointer-events: none;
}

.foot { width: calc(300 * var(--unit)) }

.note {
  display: grid;
  place-items: center;
  box-sizing: border-box;
  width: calc(184 * var(--unit));
  height: calc(260 * var(--unit));
  padding: 12px;
  border: 2px dashed #f1eee260;
  border-radius: 45% 45% 6px 6px / 18% 18% 6px 6px;
  color: var(--chalk);
  text-align: center;
}

@media (width < 700px) {
  .stone {
    /* The stone is off center, as its buttons need more room than its labels. */
    --offset: max(0px, 62px - 78 * var(--largest-unit));
    padding-right: var(--offset);
  }

  .foot, .note { right: var(--offset) }
  .note { min-width: 96px; min-height: 120px; padding: 6px; font-size: 0.8rem }
}
