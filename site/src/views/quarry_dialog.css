.quarry { width: min(560px, 100vw - 24px); max-width: none }
h3 { margin: 0; font: 500 1.2rem var(--font-heading) }
p { margin: 0; color: var(--mist) }
h2 + p { margin-block: 8px }

li { flex-wrap: wrap }
li > div { flex: 1 1 240px }
.tally { color: var(--gold) }
.button { min-width: 10.5em }
.finished { color: var(--moss) }
