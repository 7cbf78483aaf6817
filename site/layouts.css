/* Every rule that depends on the window's size. The other sheets draw the widest layout, and each of
   these changes the one above it.

   Layout        Up to     At font size 16   What changes
   Wide                                      The margin is beside the section, and the coach's tools
                                             are beside its words.
   Snug          75em      1200px            The tools and the tally go above the words.
   Cramped       62.5em    1000px            The tools are compact, to fit beside the tally.
   One column    53.75em   860px             The margin goes under the section, and the log turns on
                                             its side. The tools get a row, at their full size.
   Small         35em      560px             The masthead and the log's brushes take two lines.
   Phone         27.5em    440px             The tools are compact again.

   A window with two columns is also "short" up to a height of 48.75em, or 780px.

   The sizes are in em, so that larger text gets each layout in a larger window. A media query can't
   use a variable, which is why these rules are here and not beside their views. window.tests tries
   both sides of each width.

   This sheet comes before the others and isn't scoped to a view. So each selector starts with `body`,
   which makes it outrank the rule that it changes. */

/* Snug */
@media (width <= 75em) {
  body .coach {
    grid-template: "tools tally" auto "words words" minmax(0, 1fr) / auto 1fr;
    gap: 2px 0;
    min-height: 7.5rem;
    padding: 4px 12px;
  }
  body .coach p { align-self: start }
  body .coach .tally { margin: 0 }
}

/* One column */
@media (width <= 53.75em) {
  body .page { height: auto; padding: 8px 8px 16px; gap: 8px }
  body :is(.desk, .drawing, .margin) { gap: 8px }
  body :is(.desk, .drawing) { display: flex; flex-direction: column }

  /* The page scrolls, so the section takes its height from its drawing. */
  body .stage { container-type: inline-size }
  body .stage > svg { width: min(100cqw, 70svh * var(--width) / var(--height)) }

  body .coach {
    grid-template: "tools" "words" "tally" / minmax(0, 1fr);
    min-height: 0;
    padding-bottom: 8px;
  }
  body .coach .tools { justify-content: space-between; justify-self: stretch }

  /* `contain: size` keeps the words from setting the row's height, which leaves that to the unseen
     longest sentence. If some font wraps a hint onto one line more than that, the line goes beside
     the tally, and doesn't push the log down. */
  body .coach p { align-self: stretch; contain: size }

  /* The log comes first and its ages stand side by side, so every brush is close to the section. */
  body .lookout { order: 1; flex: none }
  body .lookout .picture { flex: none; height: 13rem }
  body .log { padding: 8px 4px }
  body .log ol { flex-direction: row }
  body .log li {
    flex: 1;
    flex-direction: column;
    align-items: stretch;
    gap: 6px;
    min-width: 0;
    padding: 4px 3px;
  }
  body .log .brush { width: auto; height: 2.4rem }
  body .log .amounts { flex-direction: column }
  body .log .amounts button { flex: none }
  body .log .tick { align-self: center; height: 1.1rem }
}

/* Small */
@media (width <= 35em) {
  body .masthead { padding-inline: 4px }
  body .masthead h1 { font-size: 1.35rem; white-space: normal }
  body .masthead nav { width: 100%; flex-wrap: wrap; justify-content: space-between; gap: 0 }
  body .masthead .levels a { padding-inline: 10px }

  body .log .brush { line-height: 1.1 }
  body .log .word { display: block; font-size: 0.7rem }
}

/* Phone and Cramped. A compact tool has its word under its icon. */
@media (width <= 27.5em), (53.75em < width <= 62.5em) {
  /* The row keeps its height when a replay takes those tools away. */
  body .coach .tools { min-height: 2.25rem }

  body .coach .worded {
    flex-direction: column;
    gap: 2px;
    min-width: 44px;
    padding: 3px 4px;
    font-size: 0.75rem;
    line-height: 1;
  }
}

/* Short. The log's rows are lower, so that all eight ages of Hard fit a small laptop. */
@media (width > 53.75em) and (height <= 48.75em) {
  body .log { padding-block: 8px }
  body .log li { padding-block: 2px }
  body .log .brush, body .log .amounts button { height: 1.65rem; min-height: 0 }
}
