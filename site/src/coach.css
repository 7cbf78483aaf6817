/* This is the widest layout, and layouts.css has the others. */
.coach {
  display: grid;
  grid-template: "words tools" 1fr "words tally" auto / minmax(0, 1fr) auto;
  align-items: center;
  column-gap: 16px;
  min-height: 5.25rem;
  padding: 0 12px 0 18px;
}

/* The longest sentence shares the words' cell, and so sets its height. */
p, .longest { grid-area: words; margin: 0; font-size: 0.875rem; line-height: 1.4 }
.longest { visibility: hidden }

.refused { color: light-dark(#a8321c, #ffab99) }

.tools { display: flex; flex-wrap: wrap; grid-area: tools; justify-self: end; gap: 2px }

.tally {
  grid-area: tally;
  justify-self: end;
  margin: -0.5rem 10px 0.625rem;
  color: var(--muted-foreground);
  font-size: 0.85rem;
  font-variant-numeric: tabular-nums;
  line-height: 1.2;
  white-space: nowrap;
}

/* The rest keeps a tool from looking on while it's off. */

/* The look gives a pressed button the same shade as a hovered one, except in a contrast theme. */
@media (forced-colors: none) {
  .tools [aria-pressed="true"] { background: var(--foreground); color: var(--card) }
}

/* A finger leaves its hover on whatever it tapped last. */
@media (pointer: coarse) {
  .tools .ghost:not(:active, [aria-pressed="true"]) { background: none }
}

/* A contrast theme shows that hover as a colored border, so this holds the border's usual color. */
@media (pointer: coarse) and (forced-colors: active) {
  .worded { border-color: ButtonText }
}
