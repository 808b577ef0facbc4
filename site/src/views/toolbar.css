.toolbar { display: flex; justify-content: center; gap: 2px }
button { padding-inline: 9px; color: var(--chalk); white-space: nowrap }
button:hover:not(:disabled) { background: #ffffff1c }

@container (width < 780px) {
  button { flex: 1; flex-direction: column; gap: 2px; height: 48px; padding: 0; font-size: 0.72rem }
}

@media (width < 700px) {
  button { flex-basis: auto; height: var(--toolbar-button-height) }
}

@media (width >= 700px) {
  .open-chart { display: none }
}
