.sitting {
  display: grid;
  grid-template-columns: minmax(0, 1fr);
  gap: 1rem;
  padding: 0.9rem 1rem max(0.9rem, var(--vote-bar-room));
}

.agenda, .middle, .lobby { display: flex; flex-direction: column; gap: 0.7rem; min-height: 0 }
.today { display: grid; grid-template-columns: minmax(0, 1fr); gap: inherit }
.agenda { order: 1 }
.sitting > :global(.hold-over) { grid-column: 1 / -1 }
.middle { justify-content: center }

.to-order-paper { min-height: 2.75rem; padding-block: 0; font: 700 1.05rem var(--font-heading) }

@media (42rem <= width < 70rem) {
  .sitting { grid-template-columns: repeat(2, minmax(0, 1fr)) }
  .middle { grid-column: 1 / -1; max-height: max(30.5rem, 88dvh - 7rem) }
}

/* On a wide screen the whole sitting fits the window, and only the side columns scroll. */
@media (width >= 70rem) {
  .sitting {
    flex: 1 1 0;
    grid-template: auto minmax(0, 1fr) / 19rem minmax(0, 1fr) 20.5rem;
    row-gap: 0;
    min-height: 0;
  }

  .to-order-paper { display: none }
  .agenda, .lobby { order: 0; overflow-y: auto; scrollbar-width: thin }
  .agenda { grid-area: 1 / 1 / -1 }
  .middle { grid-area: 1 / 2 / -1 }
  .lobby { grid-area: 2 / 3 }
  .sitting > :global(.hold-over) { grid-area: 1 / 3; margin-bottom: 0.7rem }
}

/* In a window this short the vote bar is pinned, so the page can scroll instead. */
@media (width >= 70rem) and (height < 37rem) { .sitting { min-height: 33rem } }

/* Where the agenda is too short for all three panels, Next session keeps its place at the foot, and
   the other two scroll. next_session.css folds it in the same windows. */
@media (width >= 70rem) and (height < 58rem), (width >= 1800px) and (height < 66rem) {
  .agenda { gap: 0.45rem }
  .today { overflow-y: auto; scrollbar-width: thin }
}

/* The choice of a bill to hold over goes above the floor, where the chamber can spare the room. */
@media (width >= 85rem) and (height >= 45rem) {
  .sitting > :global(.hold-over) { grid-column: 2 }
  .middle { grid-row: 2 }
  .lobby { grid-row: 1 / -1 }
}
