.masthead {
  display: flex;
  flex-wrap: wrap;
  align-items: center;
  justify-content: space-between;
  gap: 0.5rem 1.2rem;
  padding: 0.45rem 1rem;
  border-bottom: 1px solid #f2c14e40;
  background: #0004;
}

h1 { font-size: 1.45rem; font-style: italic; letter-spacing: 0 }

.calendar { display: flex; gap: 0.25rem }

.calendar li {
  display: grid;
  place-items: center;
  width: 1.75rem;
  height: 1.75rem;
  margin: 0;
  border: 1px solid #fff4;
  border-radius: 50%;
  font-size: 0.85rem;
}

.calendar .polls { border-color: transparent; color: #ff9c94; font-size: 1.15rem }
.calendar .past { opacity: 0.4 }
.calendar .now { background: var(--chalk); color: var(--ink); font-weight: 700 }

.fortune { display: flex; gap: 1.4rem }
.fortune div, .fortune dd { display: flex; align-items: center; gap: 0.4rem }
.fortune dt { color: var(--dim); font-size: 0.85rem }
.fortune dd { color: var(--gold); font: 700 1.5rem var(--font-heading) }

.tools { display: flex }
.tools button { padding-inline: 0.6rem; border: 0; background: none; color: var(--chalk) }
.tools button:hover { background: #fff2 }

@media (width < 76rem) {
  .fortune dt { position: absolute; clip-path: inset(50%); width: 1px; overflow: hidden }
}

@media (width < 42rem) {
  .masthead { gap: 0.3rem 0.5rem }
  h1 { font-size: 1.3rem }
  .fortune { gap: 0.9rem }
  .calendar, .tools { order: 1; justify-content: space-between; width: 100% }
}
