.paints { position: absolute; width: 0; height: 0 }

.fragment { display: block; width: 100%; overflow: visible }
.rim { fill: none; stroke: #1b2228; stroke-width: 1.5; stroke-linejoin: round }
.edge { stroke: #2a3034; stroke-opacity: 0.4; stroke-width: 1.2 }

/* Whatever shows a stone can color its cuts, with --cut and --cut-light. */
.cuts { filter: var(--cut-light, drop-shadow(0.5px 1.3px 0 #f2f0e2b0)); transition: filter 1.2s }

.cut {
  stroke: var(--cut, #23272b);
  stroke-width: 5.5;
  stroke-linecap: round;
  transition: stroke 1.2s;
}
