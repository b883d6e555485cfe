.order-paper { padding-bottom: 0.3rem; outline: none; scroll-margin-top: 0.5rem }
.order-paper :global(ul) { gap: 0; margin-inline: -0.9rem; padding: 0 }

.order-paper :global(li) {
  gap: 0;
  padding: 0.4rem 0.8rem 0.4rem 0.1rem;
  border: 0;
  border-top: 1px solid var(--rule);
  border-radius: 0;
  background: var(--paper);
  color: inherit;
}

.order-paper :global(li:hover) { background: #fdf8ea }
.order-paper :global(li:has(.on-floor)) { background: #fffdf6; box-shadow: inset 4px 0 #d79a1e }

.listing {
  position: relative;
  display: grid;
  flex: 1;
  grid-template-columns: 1fr 3.7rem;
  gap: 0.15rem 0;
  font-size: 0.85rem;
}

.listing button {
  grid-column: 1 / -1;
  min-height: 0;
  padding: 0;
  font: 700 1.05rem/1.2 var(--font-heading);
  text-align: start;
}

.unreached button { color: var(--faded); font-style: italic; font-weight: 400 }
.margins { grid-area: 2 / 2 / 4; align-self: center; text-align: end }
.margin { color: var(--faded); white-space: nowrap; cursor: help }
.margin b { color: var(--vote-deep) }
.prize { display: flex; gap: 0.6rem; white-space: nowrap }
.prize > span { display: flex; align-items: center; gap: 0.25em }
