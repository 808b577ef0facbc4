<svg xmlns="http://www.w3.org/2000/svg" viewBox="0 0 32 32">
  <path d="M5 32V9Q5 0 16 0T27 9V32Z" fill="#b4b6aa"/>
  <path d="M16 3V32M16 8H24M16 13H24M8 21H16M8 26H16" stroke="#1b2228" stroke-width="2.4" stroke-linecap="round"/>
</svg>
