.step {
  min-width: 10.5rem;
  height: 2.9rem;
  padding-inline: 1.3rem;
  border: 1px solid var(--dim);
  background: var(--dusk);
  color: var(--chalk);
  font: 700 1.15rem var(--font-heading);
}

.step.urged {
  border-color: #ffe7a6;
  background: linear-gradient(#f8d477, #e3a92f);
  color: var(--ink);
}

.step:enabled:hover { filter: brightness(1.1) }
.step:focus-visible { outline: 2px solid var(--chalk); outline-offset: 2px }

.pledged {
  display: flex;
  grid-column: 1 / -1;
  align-items: center;
  gap: 0.3em;
  color: #8a1aa8;
  font-weight: 700;
}
