.workshop { width: min(640px, 100vw - 24px); max-width: none }
.bench { display: grid; grid-template-columns: minmax(0, 2fr) minmax(0, 3fr); gap: 20px }
.stack { justify-content: start; align-content: start }
p { margin: 0; color: var(--mist) }
.flaw { color: var(--gold) }

.preview {
  display: grid;
  place-items: end center;
  height: 400px;
  padding-bottom: 14px;
  border-radius: 12px;
  background: linear-gradient(#0d1526, #3d5470 88%, #15271f 88%);
}

.preview > div { position: relative; width: min(62%, var(--picture-width) * 370px / var(--height)) }

/* This leaves room for a second column of labels. */
.crowded > div { max-width: 54% }

@media (width < 560px) {
  .bench { grid-template-columns: 84px minmax(0, 1fr); gap: 12px }
}
