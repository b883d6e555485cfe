/* Every rule that depends on the size of the window is here. A view's own sheet has its plain form.

   The width decides how a sitting is laid out:

     under 42rem       One column: the floor, then the lobby, then the agenda.
     42rem to 70rem    Two columns: the floor on top, with the lobby and the agenda below it.
     70rem and over    Three columns that fit the window: the agenda, the floor and the lobby.

   Two more things depend on the height too. Next session folds where three columns are too short
   for the whole agenda. The vote bar is pinned to the window's foot wherever the page scrolls.

   CSS can't give a name to a size in a media query, so these have to be changed together:

     70rem    Each use in this file, and `card_is_below_chamber` in src/attention.stet.
     42rem    One column and two columns.
     37rem    The pinned vote bar, and the three columns that scroll behind it.

   `windows` in src/playing.tests, and src/layout.tests, try a window on each side of the main sizes.

   A view's own sheet comes after this one, so each selector starts with .page to outrank it. */

/* One column. */
@media (width < 42rem) {
  .page .diagram { margin-inline: -0.9rem }

  .page .masthead { gap: 0.3rem 0.5rem }
  .page .masthead h1 { font-size: 1.3rem }
  .page .fortune { gap: 0.9rem }
  .page :is(.calendar, .tools) { order: 1; justify-content: space-between; width: 100% }

  .page .works { grid-template-columns: 1fr; gap: 0.4rem }
  .page .work-choice { flex-direction: row; padding: 0.5rem; text-align: start }
  .page .work-choice svg { flex: none; width: 5.5rem }

  /* The smallest phones need smaller print to keep these on one line. */
  @media (width < 22.5rem) {
    .page .member .tags, .page .lever small { font-size: 0.74rem }
    .page .whip [role="tab"] { font-size: 0.78rem }
  }
}

/* Two columns. */
@media (42rem <= width < 70rem) {
  .page .sitting { grid-template-columns: repeat(2, minmax(0, 1fr)) }
  .page .middle { grid-column: 1 / -1; max-height: max(30.5rem, 88dvh - 7rem) }
}

/* Three columns. The whole sitting fits the window, and only the side columns scroll. */
@media (width >= 70rem) {
  .page .sitting {
    flex: 1 1 0;
    grid-template: auto minmax(0, 1fr) / 19rem minmax(0, 1fr) 20.5rem;
    row-gap: 0;
    min-height: 0;
  }

  .page .to-order-paper { display: none }
  .page :is(.agenda, .lobby) { order: 0; overflow-y: auto; scrollbar-width: thin }
  .page .agenda { grid-area: 1 / 1 / -1 }
  .page .middle { grid-area: 1 / 2 / -1 }
  .page .lobby { grid-area: 2 / 3 }
  .page .sitting > .hold-over { grid-area: 1 / 3; margin-bottom: 0.7rem }

  /* The choice of a bill to hold over goes above the floor, where the chamber can spare the room. */
  @media (width >= 85rem) and (height >= 45rem) {
    .page .sitting > .hold-over { grid-column: 2 }
    .page .middle { grid-row: 2 }
    .page .lobby { grid-row: 1 / -1 }
  }

  /* A short window needs the room for Next session's title. */
  @media (height < 44rem) { .page .order-paper li { padding-block: 0.15rem } }

  /* In a window this short the vote bar is pinned, so the page can scroll instead. */
  @media (height < 37rem) { .page .sitting { min-height: 33rem } }
}

/* Next session folds. It keeps its place at the agenda's foot, and the two panels above it scroll.
   The second condition is for the larger print that starts at 1800px, which needs more height. */
@media (width >= 70rem) and (height < 58rem), (width >= 1800px) and (height < 66rem) {
  .page .agenda { gap: 0.45rem }
  .page .today { overflow-y: auto; scrollbar-width: thin }
  .page .next-session { padding-top: 0.3rem }

  .page .next-session .panel-title {
    position: relative;
    align-items: center;
    gap: 0.3rem;
    margin-bottom: 0.2rem;
  }

  .page .next-session .panel-title p { margin-left: auto; font-size: 0.8rem }
  .page .fold { display: flex }
  .page .folded .panel-title { margin: 0 }
  .page .folded :is(ul, .panel-title p) { display: none }
}

/* A pinned vote bar lies over the page, so the sitting and anything that's scrolled into sight leave
   it --vote-bar-room. CSS can't measure the bar, so these are its heights with some to spare, for a
   gap and for lines that wrap. If the bar grows, raise them until src/layout.tests passes. */
:root {
  /* With the count above the main button, the bar is about 6.6rem tall. */
  --stacked-bar-room: 9.5rem;
  /* With the two side by side, it's about 3.7rem. */
  --one-row-bar-room: 6rem;
  --warning-room: 0rem;
  --vote-bar-room: 0rem;
  scroll-padding-bottom: var(--vote-bar-room);
}

/* Two lines of warnings add about 2.3rem. */
:root:has(.warnings) { --warning-room: 2.5rem }

/* The vote bar is pinned. */
@media (width < 70rem) or (height < 37rem) {
  :root { --vote-bar-room: calc(var(--stacked-bar-room) + var(--warning-room)) }

  .page .vote-bar {
    position: fixed;
    inset: auto 0 0;
    z-index: 2;
    align-items: center;
    gap: 0.2rem 1.5rem;
    width: auto;
    padding: 0.5rem max(1rem, 50% - 30rem);
    border-top: 1px solid #f2c14e40;
    background: var(--night);
  }

  .page .vote-bar:has(.warnings) { padding-block: 0.25rem }
  .page .count b { font-size: 1.5rem }
  .page .verdict { gap: 0.4rem; font-size: 0.85rem; line-height: 1.25 }
  .page .warnings { padding: 0.1rem 0.4rem; font-size: 0.8rem; line-height: 1.15 }

  /* The count and the main button fit side by side. */
  @media (width >= 35rem) {
    :root { --vote-bar-room: calc(var(--one-row-bar-room) + var(--warning-room)) }
    .page .vote-bar { grid-template-columns: 1fr 2fr; padding-block: 0.3rem }
    .page .warnings { grid-area: 1 / 1 / auto / -1 }
    .page .count { grid-template-columns: 3.8rem 1fr 3.2rem }
    .page .count p.vote-abstain { grid-column: 1 / -1 }
  }
}

/* The masthead has no room to label the treasury and the favors, except to a screen reader. */
@media (width < 76rem) {
  .page .fortune dt { position: absolute; clip-path: inset(50%); width: 1px; overflow: hidden }
}

/* Large windows have larger print. This doesn't change what a rem is in the queries above. */
@media (width >= 1800px) and (height >= 850px) { :root { font-size: 120% } }
@media (width >= 2400px) and (height >= 1150px) { :root { font-size: 150% } }
