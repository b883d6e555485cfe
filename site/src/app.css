.page { display: flex; flex-direction: column; min-height: 100dvh }
.sitting { display: grid; grid-template-columns: minmax(0, 1fr); gap: 1rem; padding: 0.9rem 1rem }
.agenda, .lobby { display: flex; flex-direction: column; gap: 0.8rem; min-height: 0 }
.agenda { order: 1 }

/* On a wide screen the whole sitting fits the window, and only the side columns scroll. */
@media (width >= 68rem) {
  .page:has(.sitting) { height: 100dvh; min-height: 38rem }
  .sitting { flex: 1; grid-template: minmax(0, 1fr) / 19.5rem minmax(0, 1fr) 20.5rem; min-height: 0 }
  .agenda, .lobby { order: 0; overflow-y: auto; scrollbar-width: thin }
}
