/* This is the sitting in one column. site/layout.css has the wider layouts. */
.sitting {
  display: grid;
  grid-template-columns: minmax(0, 1fr);
  gap: 1rem;
  padding: 0.9rem 1rem max(0.9rem, var(--vote-bar-room));
}

.agenda, .middle, .lobby { display: flex; flex-direction: column; gap: 0.7rem; min-height: 0 }
.today { display: grid; grid-template-columns: minmax(0, 1fr); gap: inherit }
.agenda { order: 1 }
.sitting > :global(.hold-over) { grid-column: 1 / -1 }
.middle { justify-content: center }

.to-order-paper { min-height: 2.75rem; padding-block: 0; font: 700 1.05rem var(--font-heading) }
