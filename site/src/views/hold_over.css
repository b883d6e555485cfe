.hold-over {
  padding: 0.4rem 0.7rem 0.6rem;
  background: linear-gradient(#f8d477, #e3a92f);
  font-size: 0.87rem;
}

.panel-title { margin-bottom: 0.2rem }
.panel-title p { color: inherit }

.choices { display: grid; grid-template-columns: repeat(auto-fit, minmax(15rem, 1fr)); gap: 0.3rem }

.choice {
  display: grid;
  grid-template-columns: 1.1rem 1fr;
  gap: 0.5rem;
  height: auto;
  min-height: 2.75rem;
  padding: 0.2rem 0.6rem;
  font-size: inherit;
  line-height: 1.25;
  text-align: start;
  white-space: normal;
}

.choice small { display: block; color: var(--faded); font-size: 0.8rem; font-weight: 400 }
.choice:focus-visible { outline: 2px solid var(--ink) }

/* A choice that's refused says why, so it has to stay legible. */
.choice.choice:disabled {
  border: 1px dashed var(--faded);
  background: var(--paper-shade);
  color: var(--faded);
  opacity: 1;
}
