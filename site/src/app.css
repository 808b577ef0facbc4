.page { position: relative; isolation: isolate; min-height: 100dvh; background: none }

header {
  display: flex;
  align-items: center;
  justify-content: space-between;
  gap: 6px 20px;
  box-sizing: border-box;
  max-width: var(--page-width);
  min-height: var(--header-height);
  margin-inline: auto;
  padding-inline: var(--gutter);
}

h1 { margin: 0; font-size: 1.55rem; font-weight: 500; letter-spacing: 0.01em }
.actions { display: flex; gap: 6px }

/* A notice, such as that a save failed, takes the title's place, where it covers nothing of use. */
:global(#notices) {
  --title-left: calc((100vw - var(--page-width)) / 2 + var(--gutter));

  /* The width that's left for the header's buttons, with the gutter and a gap before them. */
  --actions-room: 176px;

  /* It starts just before the title, but never at the very edge of the window. */
  inset: 3px auto auto max(4px, var(--title-left) - 4px);
  box-sizing: border-box;
  width: min(250px, 100vw - var(--actions-room));
  padding: 0 6px 0 8px;
  border-radius: 8px;
  font-size: min(0.8rem, 3vw);
  line-height: 1.1;

  /* Here the header is one row, with the title in its middle. */
  @media (width >= 1100px) { top: calc((var(--header-height) - var(--notice-height)) / 2) }

  /* Here the quarry's button has lost its word, as `.kept` has it below. */
  @media (width < 360px) { --actions-room: 126px; font-size: 0.7rem }
}

:global(#notices p) { gap: 6px; margin-block: 2px }
body:has(:global(#notices p)) h1 { opacity: 0 }

.lost { max-width: 26rem; margin: 15vh auto 0; padding: 24px; text-align: center }
.lost p { margin: 0 0 16px }

@media (1100px <= width < 1200px) {
  h1 { font-size: 1.3rem }
}

@media (width < 1100px) {
  header { flex-wrap: wrap; column-gap: 6px; padding-block: 10px }
  header :global(nav) { order: 1; justify-content: center; width: 100% }
}

@media (width < 700px) {
  /* The game takes whatever height the header leaves. */
  .page { display: flex; flex-direction: column; height: 100dvh; min-height: min-content }
  header { flex: none; gap: 0; width: 100%; padding-block: 2px 4px }
  h1 { font-size: min(1.25rem, 4.6vw) }
  .actions { gap: 2px }
  .actions button { height: 34px; min-height: 0; padding-inline: 9px }
  .lost { box-sizing: border-box; width: calc(100% - 2 * var(--gutter)) }
}

/* A pick and a hammer look alike, so the quarry keeps its word wherever there's room. */
@media (360px <= width < 700px) {
  .actions .kept { position: static; width: auto; height: auto; clip-path: none }
}
