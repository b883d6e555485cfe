.story b { color: var(--gold) }

.works {
  display: grid;
  grid-template-columns: repeat(3, 1fr);
  gap: 0.8rem;
  width: min(100%, 52rem);
  margin: 0.4rem 0;
  padding: 0;
  border: 0;
}

.works legend { width: 100%; margin-bottom: 0.6rem; text-align: center }

.work-choice {
  position: relative;
  display: flex;
  flex-direction: column;
  align-items: center;
  gap: 0.5rem 0.8rem;
  margin: 0;
  padding: 0.9rem;
  border: 1px solid #fff3;
  border-radius: var(--radius);
  font-weight: 400;
  cursor: pointer;
  transition: background 0.3s;
}

.work-choice:not(.paper) { color: var(--chalk) }
.work-choice:hover { border-color: var(--gold) }
.work-choice:has(:focus-visible) { outline: 2px solid var(--gold); outline-offset: 2px }

.work-choice input {
  position: absolute;
  inset: 0;
  width: 100%;
  height: 100%;
  margin: 0;
  border-radius: 0;
  opacity: 0;
  cursor: pointer;
}

.work-choice :global(svg) { width: 100% }
.work-choice b { display: block; font: 700 1.25rem var(--font-heading) }

.seed { display: flex; align-items: center; gap: 0.5rem; color: var(--dim); font-weight: 400 }

.seed input {
  width: 4.5rem;
  border-color: #fff5;
  background: var(--dusk);
  color: var(--chalk);
  text-align: center;
}

.aside { margin-top: -0.4rem; color: var(--dim); font-size: 0.85rem }
