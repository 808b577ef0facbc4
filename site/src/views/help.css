.help { width: min(760px, 100vw - 24px); max-width: none }
h2 { outline: none }
p { margin: 12px 0; color: var(--chalk) }

.rules { display: flex; flex-wrap: wrap; gap: 10px }

figure {
  display: grid;
  flex: 1 1 150px;
  grid-template-rows: 104px auto;
  align-items: center;
  gap: 8px;
  margin: 0;
  padding: 14px;
  border-radius: 12px;
  background: #ffffff0b;
}

figure:first-child { flex-basis: 260px }
figcaption { align-self: start; color: var(--mist); font-size: 0.875rem; text-align: center }
.pictures { display: flex }

.example {
  display: flex;
  flex-direction: column-reverse;
  width: 116px;
  margin-inline: auto;
  padding-left: 20px;
  box-sizing: content-box;
}

.example > div { position: relative }

.controls {
  display: grid;
  grid-template-columns: repeat(auto-fit, minmax(240px, 1fr));
  gap: 0 32px;
  margin-top: 8px;
}

footer {
  display: flex;
  flex-wrap: wrap;
  align-items: center;
  justify-content: space-between;
  gap: 10px;
  margin-top: 14px;
}
