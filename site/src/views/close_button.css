/* A dialog can set --close-inset, to bring the button nearer its corner. */
.close { position: absolute; top: var(--close-inset, 10px); right: var(--close-inset, 10px) }
