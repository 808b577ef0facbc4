.landscape {
  position: absolute;
  inset: 0;
  z-index: -1;
  overflow: hidden;
  background: linear-gradient(#0d1526, #1b2c47 40%, #3d5470 64%, #a3867c 80%);
}

/* Gradients can't fade into each other, so the dawn is a second sky over the first. */
.landscape::before {
  content: "";
  position: absolute;
  inset: 0;
  background: linear-gradient(#1d3358, #55618e 32%, #d38a72 58%, #ffcf82 74%);
  opacity: 0;
  transition: opacity 2s;
}

.landscape svg { position: absolute; inset: 0; width: 100%; height: 100%; max-width: none }
.landscape .ground { top: auto; height: calc(var(--ground) + 34px) }

path, .stars, .sun { transition: fill 2s, opacity 2s, translate 2.5s ease-out }
.stars { fill: #dfe8ff; opacity: 0.7 }
.sun { fill: #fff3cf; filter: drop-shadow(0 0 36px #ffd27a) }
.far { fill: #2b3c55 }
.lake { fill: #5a657d }
.near { fill: #1b2f38 }
.ground path { fill: #15271f }

.sun-up::before { opacity: 1 }
.sun-up .stars { opacity: 0 }
.sun-up .sun { translate: 0 -150px }
.sun-up .far { fill: #6a5f7d }
.sun-up .lake { fill: #c58f7f }
.sun-up .near { fill: #38504a }
.sun-up .ground path { fill: #27422a }

.tussock { display: block; width: 100%; overflow: visible; fill: #27452e }
.pale { fill: #3e6439 }
