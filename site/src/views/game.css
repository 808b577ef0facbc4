main {
  --field-height: max(560px, 100dvh - 68px);
  display: grid;
  grid-template-columns: 1fr 400px;
  max-width: 1320px;
  margin-inline: auto;
  padding-inline: 20px;
}
