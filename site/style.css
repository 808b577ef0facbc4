@import "stet/look";

@palette { color: #e9b858; gray: cool }

:root {
  --font-heading: "Iowan Old Style", "Palatino Linotype", Palatino, Georgia, "Liberation Serif", serif;
  --radius: 10px;

  --gold: #f3cd7a;
  --chalk: #f1eee2;
  --mist: #b4c0cf;
  --rust: #ff9c85;
  --moss: #a9d8a0;

  /* How far the foot of the stone is above the bottom of the landscape. */
  --ground: 64px;
}

body { margin: 0; background: #0d1526; color: var(--chalk) }
