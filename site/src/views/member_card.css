.member { display: grid; gap: 0.35rem; font-size: 0.87rem }

.member header {
  display: grid;
  grid-template-columns: 3.8rem 1fr;
  align-items: center;
  gap: 0.7rem;
  line-height: 1.3;
}

.member h2 { font-size: 1.3rem; letter-spacing: 0 }
.tags { flex-wrap: nowrap; gap: 0.2rem; margin-block: 0.15rem }
.tags :global(.tag) { flex: auto; justify-content: center; padding-inline: 0.2em }

.reckoning { display: grid; grid-template-columns: 1fr 1fr; gap: 0 1.2rem; color: var(--faded) }
.reckoning div { display: flex; justify-content: space-between }
.reckoning .counts { color: var(--ink); font-weight: 700 }
.reckoning dt { color: inherit; font: inherit }

.conclusion {
  display: flex;
  align-items: center;
  justify-content: space-between;
  padding-top: 0.35rem;
  border-top: 3px double var(--rule);
}

.conclusion q { font: italic 1rem var(--font-heading) }

.conclusion strong {
  padding: 0.1rem 0.5rem;
  border-radius: 4px;
  background: var(--vote-deep);
  color: #fff;
  white-space: nowrap;
}

.lever {
  display: grid;
  grid-template-columns: 1.1rem 1fr auto;
  gap: 0.5rem;
  width: 100%;
  height: auto;
  padding: 0.3rem 0.6rem;
  font-weight: 700;
  line-height: 1.25;
  text-align: start;
}

.lever small { display: block; color: var(--faded); font-size: 0.8rem; font-weight: 400 }
.lever .token { font-size: 1.2rem }

/* A lever that can't be pulled still states the member's limit or wish, so it has to stay legible. */
.lever.lever:disabled {
  border-style: dashed;
  background: none;
  color: var(--faded);
  font-weight: 400;
  opacity: 1;
}

.lever:disabled .token { background: none }
