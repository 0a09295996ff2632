/* Every rule that depends on the window's size or shape is here. A later block wins over an earlier.

   The page is a title, a header, the stage with the floor on it, and a panel of words (the aside).

   Layout          Window                              What it does
   wide            any other                           puts the panel beside the floor
   upright         taller than it's wide               puts the panel under the floor
   cramped         on its side, and short or narrow    narrows the panel
   short           up to 30rem high                    makes the listing's lines fit one row
   phone           up to 40rem wide or 30rem high      pins the report's heading
   upright phone   upright, and up to 40rem wide       fits the report in the panel's usual room

   The header makes room in four steps of its own, which are at the end.

   A media query can't use a variable, so these limits have to be moved together by hand:
   - 40rem is the widest upright phone, in "phone", "upright phone" and the header's third step.
   - 30rem is the highest phone on its side, in "cramped", "short" and "phone".
   - On its side, the header shares the width with the panel. So its 62rem is 40rem plus the wide
     layout's 18rem panel and its padding, and its 41rem is 27rem plus the cramped one's 14rem.
   - screen.stet asks "upright"'s question too, to stand the floor on end.

   The views' own sheets load after this one. To win over them, a rule for a part of a view begins
   with the area that it's in, as in `aside .report`. */

/* Wide. Whatever spills out is clipped, since a scroll bar that came and went would move the floor. */
main {
  display: grid;
  grid-template: "title gauges" auto "panel stage" minmax(0, 1fr) / clamp(18rem, 23vw, 22rem) minmax(0, 1fr);
  height: 100dvh;
  overflow: clip;
  outline: none;
}

main > h1 { grid-area: title; padding: 1.2rem 1.3rem 0.6rem; background: var(--panel); }
main > header { grid-area: gauges; display: flex; align-items: center; gap: 1.5rem; padding: 1.2rem 2.4rem 0; }
main > .stage { grid-area: stage; margin: 0.4rem; }
main > aside { grid-area: panel; overflow-y: auto; padding: 0.6rem 1.3rem 1.3rem; background: var(--panel); }

/* Upright. The panel gives up its room during a run. */
@media (orientation: portrait) {
  main { grid-template: "title" auto "gauges" auto "stage" minmax(0, 1fr) "panel" auto / minmax(0, 1fr); }
  main > h1 { padding: 0.9rem 1rem 0.2rem; background: none; }
  main > header { gap: 0.6rem; padding: 0.6rem 0.8rem 0; }
  main > aside { max-height: 62dvh; padding: 0.8rem 1rem; }
  main.phase-title > header, main:not(.phase-title) > h1 { display: none; }

  /* The demo stays at full size, and plays on behind the first screen's words. */
  main.phase-title > .stage { grid-row: stage / panel; grid-column: 1; }
  main.phase-title > aside { z-index: 1; border-radius: 1rem 1rem 0 0; }

  aside .running { gap: 0.2rem; }
  aside .listing { display: none; }
  aside .level p { min-height: 3em; margin-top: 0; }
  aside .level h2 { font-size: 1rem; white-space: nowrap; }
  aside .level h2 small { display: inline; }

  /* The floor gets the room that's left, so every level keeps enough for the longest hint. */
  aside .hints { display: grid; }
  aside .hints p { grid-area: 1 / 1; }
  aside .hints p:not(.current) { display: block; visibility: hidden; }

  /* The report is kept short, to leave room to see the chain on the floor. */
  main.phase-over > aside { max-height: 45dvh; }
  aside .report, aside .cause { gap: 0.4rem; }
  aside .chain { flex-flow: row wrap; padding: 0.4rem 0.6rem; font-size: 0.8rem; }
  aside .total b { font-size: 1.5rem; }
  aside .results { display: flex; justify-content: space-between; gap: 0.5rem; }
  aside .results div { flex-direction: column; padding: 0; border: 0; }
  aside .results dt { font-size: 0.75rem; }
}

/* Cramped. A window that's too narrow for the header scrolls sideways, so the buttons can still be reached. */
@media (orientation: landscape) and (max-height: 30rem), (orientation: landscape) and (max-width: 48rem) {
  main { grid-template-columns: 14rem minmax(0, 1fr); min-width: 30rem; }
  main > h1 { padding: 0.6rem 0.8rem 0; font-size: 1.2rem; }
  main > header { gap: 0.8rem; padding: 0.4rem 0.8rem 0; }
  main > aside { padding: 0.4rem 0.8rem 0.8rem; }
}

/* Short. The listing may have room for just one row, so its lines are made to fit without wrapping. */
@media (max-height: 30rem) {
  aside .listing li { padding-inline: 0.25rem; }
  aside .listing span { display: none; }
  aside .listing code { font-size: 0.75rem; }
}

/* Phone, either way up. The notice is smaller, and the rest of the report scrolls under its heading. */
@media (max-width: 40rem), (max-height: 30rem) {
  .stage .notice { bottom: 0; padding: 0.15rem 0.8rem; font-size: 0.8rem; }
  aside .cause { display: contents; }
  aside .cause h2 { position: sticky; top: -0.4rem; z-index: 1; background: var(--panel); }
}

/* Upright phone. The report gets just the room that the panel and the notice had in play. */
@media (orientation: portrait) and (max-width: 40rem) {
  main { --panel-height: 7.5rem; --notice-height: 1.3rem; }
  main > .stage { padding-bottom: var(--notice-height); }
  main > aside { min-height: var(--panel-height); }
  main.phase-over > .stage { padding-bottom: 0; }
  main.phase-over > aside { height: calc(var(--panel-height) + var(--notice-height)); padding-block: 0 0.5rem; }

  /* That's only a few lines, so the button goes beside the heading. It's last in the markup, so it's
     ordered first and made to take up no height, and the heading leaves room for it on the right. */
  aside .report {
    --spacer: 0.3rem;
    --heading-height: 3.5rem;
    --button-width: 7.2rem;
    --button-height: 2.8rem;
    --button-top: calc((var(--heading-height) - var(--button-height)) / 2);
    --button-room: calc(var(--button-width) + var(--spacer));
    gap: var(--spacer);
    font-size: 0.85rem;
  }

  /* Its shadow hides the lines that scroll behind the button, and its margin cancels the gap below. */
  aside .cause h2 {
    top: 0;
    display: flex;
    align-items: center;
    height: var(--heading-height);
    margin: 0 var(--button-room) calc(-1 * var(--spacer)) 0;
    box-shadow: var(--button-room) 0 var(--panel);
    font-size: 1rem;
    line-height: 1.1;
  }

  /* Its bottom margin gives back its top one, its own height and the gap that follows it. */
  aside .report button.primary {
    top: var(--button-top);
    bottom: auto;
    z-index: 2;
    order: -1;
    align-self: end;
    width: var(--button-width);
    height: var(--button-height);
    min-height: 0;
    margin-block: var(--button-top) calc(-1 * (var(--button-top) + var(--button-height) + var(--spacer)));
    padding: 0;
    box-shadow: none;
    font-size: 0.95rem;
  }
}

/* The header's first step is smaller figures. */
@media (max-width: 76rem) {
  header .gauges { column-gap: 1rem; }
  header .cells { gap: 1px; }
  header dd:not(.sum) { font-size: 1.2rem; }
}

/* The second leaves out the best score. README.md gives this limit, as 1,088 pixels. */
@media (max-width: 68rem) {
  header .record { display: none; }
}

/* In the third, the memory gauge gets a row of its own. */
@media (max-width: 40rem), (orientation: landscape) and (max-width: 62rem) {
  header .gauges { display: grid; grid-template-columns: auto 1fr; }
  header .gauges > div:not(.memory, .record) { display: flex; align-items: baseline; gap: 0.4rem; }
  header :is(.memory, .streak) dt { position: absolute; clip-path: inset(50%); }
  header .memory { grid-column: 1 / -1; }
  header .sum { text-align: left; }
  header .cells { height: 0.5rem; margin-top: 0; }
}

/* In the fourth, that row runs on under the buttons, which a touch screen makes larger, and Mark's
   pips go under its word. */
@media (max-width: 27rem), (orientation: landscape) and (max-width: 41rem) {
  main > header { display: grid; grid-template-columns: minmax(0, 1fr) auto auto; gap: 0.1rem 0.6rem; }
  header .gauges { display: contents; }
  header .gauges > div:not(.memory, .record) { display: block; }
  header .memory { grid-area: 2 / 1 / auto / -1; align-items: center; column-gap: 0.6rem; }
  header .cells { grid-column: 2; }
  header .tool:has(.pip) { flex-wrap: wrap; align-content: center; gap: 0.2rem; width: 3.4rem; padding: 0 0.25rem; line-height: 1; }
}
