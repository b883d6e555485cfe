.page { display: flex; flex-direction: column; min-height: 100dvh }
.sitting { display: grid; grid-template-columns: minmax(0, 1fr); gap: 1rem; padding: 0.9rem 1rem }
