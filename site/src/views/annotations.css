svg {
  position: absolute;
  inset: 0;
  z-index: 1;
  width: 100%;
  height: 100%;
  overflow: visible;
  pointer-events: none;
}

.misfit {
  fill: none;
  stroke: #ff6a4d;
  stroke-width: 3.5;
  stroke-linejoin: round;
  stroke-linecap: round;
}

.bracket { color: var(--cut, var(--chalk)) }
.unreadable { color: var(--rust) }
line { stroke: currentColor; stroke-width: 2.5 }
.unreadable line { stroke-dasharray: 5 3 }

text {
  fill: currentColor;
  stroke: #0d1526a0;
  stroke-width: 3;
  paint-order: stroke;
  font: 600 26px var(--font-heading);
  text-anchor: end;
  dominant-baseline: central;
}
