.reading {
  --background: var(--paper);
  --card: var(--paper);
  --popover: var(--paper);
  width: min(70rem, 100vw - 1rem);
  max-width: none;
}

header { display: flex; align-items: center; justify-content: space-between; margin-bottom: 0.6rem }
h2 { font-size: 1.8rem; letter-spacing: 0 }
