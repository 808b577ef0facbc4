/* This lays out the tray, the stone and the tools, and scales the pictures to fit. Their --unit is
   the length of one of a picture's units. The loose fragments need room between them, so they may
   be smaller than those on the stone. */
.field {
  --button: 32px;
  --button-gap: 6px;

  /* The last limit leaves room beside the stone for two columns of labels. */
  --largest-unit: min(1.45px, (100cqw - 280px) / 370, (100cqw - 110px) / 516);

  /* The height that the stone leaves free, so that a hint hides none of it. */
  --spare-height: 50px;
  --tray-spare-height: 84px;

  /* The room between loose fragments, in a picture's units. */
  --tray-gap: 42;

  --tray-unit: min(var(--largest-unit) * 0.8, (var(--field-height) - var(--tray-spare-height)) / (var(--full-height) + var(--pieces) * var(--tray-gap)));
  --stone-unit: min(var(--largest-unit), (var(--field-height) - var(--foot-room) - var(--spare-height)) / var(--tallest));

  container-type: inline-size;
  display: grid;

  /* The row has a fixed height, or the gap for a dragged fragment could stretch it. */
  grid-template: "tray stone" var(--field-height) / auto minmax(0, 1fr);
}

.tools { grid-area: stone; align-self: end; position: relative; padding-bottom: 10px }

@media (width < 700px) {
  .field {
    --button: 29px;
    --button-gap: 2px;
    --largest-unit: min((100vw - 146px) / 438, (100vw - 84px) / 516);

    /* Here a hint is above the field, so only the tools and a little headroom are spared. */
    --spare-height: calc(12px + var(--tools-height));
    --tray-spare-height: calc(6px + var(--tools-height));
    container-type: size;
    grid-template: "tray stone" minmax(0, 1fr) "tools tools" auto / auto minmax(0, 1fr);
  }

  .tools {
    --toolbar-button-height: calc(var(--tools-height) - 2 * 1px);
    grid-area: tools;
    padding-block: 1px;
  }
}
