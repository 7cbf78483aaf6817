.coach {
  display: grid;
  grid-template: "words tools" 1fr "words tally" auto / minmax(0, 1fr) auto;
  align-items: center;
  column-gap: 16px;
  min-height: 5.25rem;
  padding: 0 12px 0 18px;
}

p, .longest { grid-area: words; margin: 0; font-size: 0.875rem; line-height: 1.4 }
.longest { visibility: hidden }

.refused { color: light-dark(#a8321c, #ffab99) }

.tools { display: flex; flex-wrap: wrap; grid-area: tools; justify-self: end; gap: 2px }

/* The look gives a pressed button the same shade as a hovered one, except in a contrast theme. */
@media (forced-colors: none) {
  .tools [aria-pressed="true"] { background: var(--foreground); color: var(--card) }
}

/* A finger leaves its hover on whatever it tapped last. */
@media (pointer: coarse) {
  .tools .ghost:not(:active, [aria-pressed="true"]) { background: none }
}

@media (pointer: coarse) and (forced-colors: active) {
  .worded { border-color: ButtonText }
}

.tally {
  grid-area: tally;
  justify-self: end;
  margin: -0.5rem 10px 0.625rem;
  color: var(--muted-foreground);
  font-size: 0.85rem;
  font-variant-numeric: tabular-nums;
  line-height: 1.2;
  white-space: nowrap;
}

@media (width <= 75em) {
  .coach {
    grid-template: "tools tally" auto "words words" minmax(0, 1fr) / auto 1fr;
    gap: 2px 0;
    min-height: 7.5rem;
    padding: 4px 12px;
  }
  p { align-self: start }
  .tally { margin: 0 }
}

@media (width <= 53.75em) {
  .coach {
    grid-template: "tools" "words" "tally" / minmax(0, 1fr);
    min-height: 0;
    padding-bottom: 8px;
  }
  /* If some font wraps a hint worse than the longest sentence, its last word goes beside the tally. */
  p { align-self: stretch; contain: size }
  .tools { justify-content: space-between; justify-self: stretch }
}

/* With their words under their icons, six tools fit a phone, or beside the tally on a tablet. */
@media (width <= 27.5em), (53.75em < width <= 62.5em) {
  /* The row keeps its height when a replay takes those tools away. */
  .tools { min-height: 2.25rem }

  .worded {
    flex-direction: column;
    gap: 2px;
    min-width: 44px;
    padding: 3px 4px;
    font-size: 0.75rem;
    line-height: 1;
  }
}
