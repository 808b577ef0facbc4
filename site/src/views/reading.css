.letters {
  display: flex;
  flex-wrap: wrap;
  gap: 5px;
  min-height: 44px;
  margin: 10px 0 8px;
  padding: 0;
  list-style: none;
}

.letters li, .letters:empty::before {
  display: grid;
  place-items: center;
  box-sizing: border-box;
  min-width: 38px;
  height: 44px;
  margin: 0;
  padding-inline: 5px;
  border-radius: 7px;
}

.letters:empty::before { content: ""; border: 1px dashed #ffffff40 }

.letters li {
  background: linear-gradient(#dcdacb, #b3b6ab);
  color: #1b2228;
  font: 600 1.6rem var(--font-heading);
  animation: arrive 0.25s ease-out;
}

.letters .unreadable {
  background: #4a1d17;
  color: var(--rust);
  outline: 1px dashed;
  outline-offset: -1px;
}

[data-verdict="accepted"] li { background: linear-gradient(#ffe7ab, #e9b858) }

@keyframes arrive {
  from { scale: 0.6; opacity: 0 }
}

.verdict { margin: 0; color: var(--mist) }
[data-verdict="misfit"] .verdict, [data-verdict="unreadable"] .verdict { color: var(--rust) }
[data-verdict="accepted"] .verdict { color: var(--moss) }

/* This keeps one height whatever it says, so that the stone above it stays still. */
@media (width < 700px) {
  .letters { flex-wrap: nowrap; gap: 2px; min-height: 28px; margin: 1px 0 3px }

  .letters li, .letters:empty::before {
    flex: 0 1 28px;
    min-width: auto;
    height: 28px;
    padding-inline: 1px;
    border-radius: 5px;

    /* The last limit fits the longest readings. The panel's and tiles' margins take up to 106px. */
    font-size: min(1.15rem, 4.4vw, (100vw - 106px) / 0.85 / var(--characters));
  }

  /* The last limit fits the longest verdict in two lines. */
  .verdict { min-height: 2lh; font-size: min(0.8rem, (100vw - 42px) / 19); line-height: 1.15 }
}
