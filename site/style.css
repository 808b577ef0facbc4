@import "stet/look";

@palette { color: #e9b858; gray: cool }

:root {
  --font-heading: "Iowan Old Style", "Palatino Linotype", Palatino, Georgia, "Liberation Serif", serif;
  --radius: 10px;

  --gold: #f3cd7a;
  --chalk: #f1eee2;
  --mist: #b4c0cf;
  --rust: #ff9c85;
  --moss: #a9d8a0;
  --panel: #0b1220d0;
  --panel-edge: #ffffff1c;

  /* How far the foot of the stone is above the bottom of the landscape. */
  --ground: 72px;
}

/* The look would leave room under the page for a notice, and so make it scroll. */
body { margin: 0; padding: 0; background: #0d1526; color: var(--chalk) }

h2 {
  margin: 0;
  color: var(--mist);
  font: 600 0.75rem var(--font-sans);
  letter-spacing: 0.12em;
  text-transform: uppercase;
}

dialog { border-color: var(--panel-edge); background: #141e31 }

dialog h2 {
  color: var(--chalk);
  font: 500 1.5rem var(--font-heading);
  letter-spacing: 0;
  text-transform: none;
}

.panel {
  padding: 14px 16px;
  border: 1px solid var(--panel-edge);
  border-radius: 16px;
  background: var(--panel);
}

/* A phone has no room for these words, so there they're kept for screen readers alone. */
@media (width < 700px) {
  .unseen-on-phone {
    position: absolute;
    width: 1px;
    height: 1px;
    overflow: hidden;
    clip-path: inset(50%);
  }
}

@media (prefers-reduced-motion: reduce) {
  *, ::before { animation: none !important; transition: none !important }
}
