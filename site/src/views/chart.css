h2 { margin-bottom: 6px }

.family {
  display: grid;
  grid-template-columns: 16px repeat(5, minmax(0, 1fr));
  align-items: center;
  gap: 3px;
  margin-top: 3px;
}

.family-name {
  color: var(--mist);
  font-size: 0.72rem;
  line-height: 1;
  writing-mode: vertical-rl;
  rotate: 180deg;
}

.entry {
  --cut: var(--chalk);
  display: grid;
  grid-template-columns: min(33px, 52%) minmax(0, 1fr);
  align-items: center;
  padding: 3px 1px;
  border-radius: 7px;
  background: #ffffff0b;
  color: var(--cut);
  transition: background 0.3s;
}

.lit { --cut: var(--gold); background: #f3cd7a26 }
.entry :global(.cut) { transition: none }

svg { width: 100%; overflow: visible }
.stem { stroke: var(--mist); stroke-opacity: 0.6; stroke-width: 2.5 }
b { font: 600 min(1.05rem, 4.2vw) var(--font-heading); text-align: center }

i {
  grid-column: span 2;
  color: var(--mist);
  font: italic 0.75rem / 1 var(--font-heading);
  text-align: center;
}
