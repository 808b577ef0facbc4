.page { position: relative; isolation: isolate; min-height: 100dvh; background: none }

header { display: flex; align-items: center; justify-content: space-between; gap: 8px 20px; box-sizing: border-box; max-width: 1320px; min-height: 68px; margin-inline: auto; padding-inline: 20px }
h1 { margin: 0; font-size: 1.55rem; font-weight: 500; letter-spacing: 0.01em }

.actions { display: flex; gap: 6px }
.lost { max-width: 26rem; margin: 15vh auto 0; padding: 24px; text-align: center }
.lost p { margin: 0 0 16px }
