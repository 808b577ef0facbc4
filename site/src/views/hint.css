.hint {
  grid-area: stone;
  place-self: start center;
  position: relative;
  z-index: 2;
  pointer-events: none;

  /* When it's scrolled to, it stops short of the lowest that a notice can reach. */
  scroll-margin-block: calc((var(--header-height) + var(--notice-height)) / 2 + 2px) 8px;
}

.hint p {
  margin: 8px 8px 0;
  padding: 6px 14px;
  border-radius: 16px;
  background: var(--gold);
  color: #1b2228;
  font-weight: 600;
}

@media (width < 700px) {
  .hint {
    position: absolute;
    inset: auto 0 calc(100% + 4px);
    display: grid;
    grid-area: auto;
    place-self: auto;
    justify-content: center;
  }

  .hint p { margin-top: 0; padding: 3px 12px; font-size: 0.8rem; line-height: 1.15 }
}
