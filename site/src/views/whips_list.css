.whip { display: flex; flex-direction: column; min-height: 13rem; font-size: 0.87rem }
.whip :global([role="tablist"]) { flex: none; justify-content: space-between; gap: 0 }

.leads {
  display: grid;
  flex: 1;
  align-content: start;
  gap: 0.25rem;
  min-height: 0;
  max-height: 26rem;
  margin: 0;
  padding: 0.4rem 0;
  overflow-y: auto;
  scrollbar-width: thin;
}

.nobody { color: var(--faded); font: italic 1rem/1.3 var(--font-heading) }
.stake { padding-top: 0.4rem; border-top: 1px solid var(--rule); color: var(--faded) }

.lead {
  display: grid;
  grid-template-columns: 2.1rem minmax(0, 1fr) auto;
  gap: 0.4rem;
  width: 100%;
  height: 2.6rem;
  padding: 0 0.5rem 0 0.3rem;
  font-size: inherit;
  font-weight: 400;
  line-height: 1.2;
  text-align: start;
}

.lead small {
  display: block;
  overflow: hidden;
  color: var(--faded);
  font-size: 0.78rem;
  text-overflow: ellipsis;
  white-space: nowrap;
}

.change { font-size: 0.78rem; white-space: nowrap }
.change b { color: var(--vote-deep) }
.starred { color: #a86f00 }
