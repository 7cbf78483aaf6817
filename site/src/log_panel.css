.log { padding: 12px }

/* The oldest age is at the bottom, as it is in the rock. */
ol { display: flex; flex-direction: column-reverse; margin: 0; padding: 0; list-style: none }

li {
  display: flex;
  align-items: center;
  gap: 10px;
  margin: 0;
  padding: 4px 6px;
  border-radius: 10px;
}
li.held { background: color-mix(in srgb, var(--age) 28%, transparent) }

.brush {
  display: block;
  flex: none;
  width: 4.6rem;
  height: 2rem;
  border-radius: 8px;
  background: var(--age);
  color: #1d2733;
  font-weight: 650;
  text-align: center;
  opacity: 1;
}

.held .brush { box-shadow: 0 0 0 2px var(--foreground) }

header {
  display: grid;
  grid-template: "title switch" "total switch" / 1fr auto;
  column-gap: 8px;
  margin: 0 6px 6px;
  line-height: 1.2;
}
h2 { margin: 0; font-size: 1.1rem; line-height: inherit }
label { grid-area: switch; align-items: center; gap: 6px; font-size: 0.85rem; white-space: nowrap }
.total { justify-self: start; margin: 0; font-size: 0.85rem; font-variant-numeric: tabular-nums }
.total:not(.danger) { color: var(--muted-foreground) }

.amounts { display: flex; flex: 1; gap: 4px }

.amounts button {
  display: block;
  flex: 1;
  height: 2rem;
  border-radius: 8px;
  background: var(--card);
  box-shadow: inset 0 0 0 1px var(--border);
  font-weight: 550;
  text-align: center;
}

/* A finger would leave its hover on the number that it tapped last. */
@media not (pointer: coarse) {
  .amounts button:enabled:hover { box-shadow: inset 0 0 0 2px var(--foreground) }
}

.amounts button[aria-pressed="true"] {
  background: var(--foreground);
  color: var(--card);
  opacity: 1;
}
.settled .amounts button[aria-pressed="false"] { box-shadow: none; opacity: 0.25 }

.tick { display: flex; flex: none; width: 1.1rem; color: light-dark(#1c7c3c, #7cd992) }

.amounts button.ruled-out {
  --mark: linear-gradient(to top right, #0000 47%, var(--lead) 48% 52%, #0000 53%);
  --lead: #d8462f;
  background-image: var(--mark);
}

/* The pencil slants the other way, so that color isn't all that tells the marks apart. */
.amounts button.penciled {
  --mark: linear-gradient(to top left, #0000 47%, var(--lead) 48% 52%, #0000 53%);
  --lead: color-mix(in srgb, currentColor 60%, transparent);
  background-image: var(--mark);
}

/* A contrast theme takes away the background of a number that isn't logged, so there the mark is laid
   over it, in the theme's own ink. */
@media (forced-colors: active) {
  .amounts button[aria-pressed="false"] { position: relative; --lead: ButtonText }
  .amounts button[aria-pressed="false"]::after {
    content: "";
    position: absolute;
    inset: 0;
    border-radius: inherit;
    background-image: var(--mark);
    forced-color-adjust: none;
  }
}
