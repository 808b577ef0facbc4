@import "stet/look";

@palette { color: #e9b858; gray: cool }

:root {
  --font-heading: "Iowan Old Style", "Palatino Linotype", Palatino, Georgia, "Liberation Serif", serif;
  --radius: 10px;

  --gold: #f3cd7a;
  --chalk: #f1eee2;
  --mist: #b4c0cf;
  --rust: #ff9c85;
  --moss: #a9d8a0;
  --panel: #0b1220d0;
  --panel-edge: #ffffff1c;
}

/* The measures that several sheets have to agree on. A media query can't use a variable, so they
   all also name the widths at which the layout changes: 1100px, under which the game is in one
   column, and 700px, under which it's laid out for a phone. */
:root {
  --page-width: 1320px;
  --gutter: 20px;

  /* The header has this height while it's one row. A notice has two lines, and lies over it. */
  --header-height: 68px;
  --notice-height: 32px;

  /* The width of a fragment's picture, in the units that drawing/stone.stet draws in. */
  --picture-width: 200;

  /* The room that the stone leaves under its foot, which has the tools in it. */
  --foot-room: 72px;

  /* How far the landscape's ground is above its bottom, which is where the foot has to stand. */
  --ground: var(--foot-room);
}

@media (width < 1100px) {
  :root { --gutter: 10px }
}

/* On a phone the tools have a row of their own, under the stone and the tray. */
@media (width < 700px) {
  :root {
    --tools-height: 44px;
    --foot-room: 10px;

    /* The foot is sunk a little into the ground. */
    --ground: calc(var(--tools-height) + var(--foot-room) + 2px);
  }
}

/* The look would leave room under the page for a notice, and so make it scroll. */
body { margin: 0; padding: 0; background: #0d1526; color: var(--chalk) }

h2 {
  margin: 0;
  color: var(--mist);
  font: 600 0.75rem var(--font-sans);
  letter-spacing: 0.12em;
  text-transform: uppercase;
}

dialog { border-color: var(--panel-edge); background: #141e31 }

dialog h2 {
  color: var(--chalk);
  font: 500 1.5rem var(--font-heading);
  letter-spacing: 0;
  text-transform: none;
}

.panel {
  padding: 14px 16px;
  border: 1px solid var(--panel-edge);
  border-radius: 16px;
  background: var(--panel);
}

/* A phone has no room for these words, so there they're kept for screen readers alone. */
@media (width < 700px) {
  .unseen-on-phone {
    position: absolute;
    width: 1px;
    height: 1px;
    overflow: hidden;
    clip-path: inset(50%);
  }
}

@media (prefers-reduced-motion: reduce) {
  *, ::before { animation: none !important; transition: none !important }
}
