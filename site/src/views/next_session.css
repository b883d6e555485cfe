.next-session { padding-bottom: 0.3rem; font-size: 0.85rem }

.next-session li {
  display: grid;
  grid-template-columns: 1fr auto;
  gap: 0.1rem 0.4rem;
  margin: 0;
  padding-block: 0.3rem;
  border-top: 1px solid var(--rule);
}

.next-session h3 { font-size: 1rem; line-height: 1.2; letter-spacing: 0 }
.standing { color: var(--vote-deep) }
.tags { grid-column: 1 / -1 }
.revenue { display: flex; align-items: center; gap: 0.25em; margin-left: auto }

.held {
  display: flex;
  grid-column: 1 / -1;
  align-items: center;
  gap: 0.3em;
  color: var(--old-gold);
  font-weight: 700;
}

/* site/layout.css shows this in the windows where the panel folds. */
.fold {
  display: none;
  align-items: center;
  gap: 0.2em;
  width: auto;
  min-height: 0;
  padding: 0;
  color: var(--old-gold);
  font-weight: 700;
}

/* The whole title takes the click. */
.fold::after { content: ""; position: absolute; inset: -0.3rem -0.9rem }
