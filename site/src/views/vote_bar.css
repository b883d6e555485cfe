/* It's sticky so that nothing above it, such as a notice, can push it out of the window.
   site/layout.css pins it wherever the page scrolls. */
.vote-bar {
  position: sticky;
  bottom: 0;
  display: grid;
  gap: 0.6rem;
  width: min(100%, 44rem);
  margin-inline: auto;
}

.count { display: grid; grid-template-columns: 4.6rem 1fr 4.6rem; align-items: center }
.count p { color: var(--vote); line-height: 1 }
.count b { font: 700 2.1rem/1 var(--font-heading) }
.count p.vote-no { text-align: end }
.count p.vote-abstain { grid-column: 2; font-size: 0.8rem; text-align: center }

.bar { position: relative; display: flex; height: 0.75rem }
.bar span { background: var(--vote); transition: flex-grow 0.35s }

.bar::after {
  content: "";
  position: absolute;
  inset: -5px calc(50% - 1px);
  background: var(--chalk);
}

.verdict {
  display: flex;
  align-items: center;
  justify-content: space-between;
  gap: 1rem;
  min-height: 3rem;
}
