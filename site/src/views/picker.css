nav { display: flex; align-items: end; gap: 4px }

/* Each link is a little standing stone. */
a {
  display: grid;
  flex: 0 1 30px;
  place-items: center;
  width: 30px;
  min-width: 0;
  height: 34px;
  border-radius: 13px 11px 3px 3px / 12px 14px 3px 3px;
  background: #ffffff1a;
  color: var(--mist);
  font: 600 0.9rem var(--font-heading);
  text-decoration: none;
}

a:hover { background: #ffffff33 }
a.restored { background: #e9b858; color: #1b2228 }
a[aria-current] { height: 42px; box-shadow: inset 0 0 0 2px var(--chalk) }
a[aria-current]:not(.restored) { color: var(--chalk) }

@media (width < 700px) {
  nav { height: 34px }
  a { height: 28px }
  a[aria-current] { height: 33px }
}
