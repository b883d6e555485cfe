.defeats {
  display: flex;
  flex-wrap: wrap;
  justify-content: center;
  gap: 0.7rem;
  margin-top: 0.6rem;
}

.defeats li {
  display: grid;
  grid-template-columns: 1fr auto 1fr;
  gap: 0.2rem;
  width: min(11.3rem, 50% - 0.35rem);
  margin: 0;
  padding: 0.6rem;
  font-size: 0.8rem;
  line-height: 1.2;
  animation: declare 0.4s backwards;
}

@keyframes declare { from { opacity: 0; translate: 0 1rem } }

.defeats h3, .loss, .void { grid-column: 1 / -1 }
.defeats h3 { font-size: 1.05rem }

.loser, .successor {
  display: grid;
  justify-items: center;
  align-content: start;
  word-spacing: 4rem;
}

:is(.loser, .successor) :global(svg) { width: 3.4rem }
.loser + p { margin-top: 1.3rem }

.loss {
  display: flex;
  align-items: center;
  justify-content: center;
  gap: 0.2rem;
  padding: 0.25rem;
  color: var(--faded);
}

.debtor .loss { border-radius: 4px; background: #9f2620; color: #fff; font-weight: 700 }
.void { color: #8a1aa8 }
