.toolbar { display: flex; justify-content: center; gap: 2px }
button { padding-inline: 9px; color: var(--chalk); white-space: nowrap }
button:hover:not(:disabled) { background: #ffffff1c }
