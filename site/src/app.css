.page { display: flex; flex-direction: column; min-height: 100dvh; outline: none }

.notices { background: var(--paper); color: var(--ink); font-size: 0.87rem; line-height: 1.2 }

.notices > :global(div) {
  display: flex;
  align-items: center;
  justify-content: center;
  gap: 0.8rem;
  padding: 0.15rem 1rem;
}

.notices :global(button) { flex: none; height: 2rem; min-height: 0 }
