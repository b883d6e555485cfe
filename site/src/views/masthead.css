.masthead {
  display: flex;
  flex-wrap: wrap;
  align-items: center;
  justify-content: space-between;
  gap: 0.5rem 1.2rem;
  padding: 0.45rem 1rem;
  border-bottom: 1px solid #f2c14e40;
  background: #0004;
}

h1 { font-size: 1.45rem; font-style: italic; letter-spacing: 0 }

.calendar { display: flex; gap: 0.25rem }

.calendar li {
  display: grid;
  place-items: center;
  width: 1.75rem;
  height: 1.75rem;
  margin: 0;
  border: 1px solid #fff4;
  border-radius: 50%;
  font-size: 0.85rem;
}

.calendar .polls { border-color: transparent; color: #ff9c94; font-size: 1.15rem }
.calendar .past { opacity: 0.4 }
.calendar .now { background: var(--chalk); color: var(--ink); font-weight: 700 }

.fortune { display: flex; gap: 1.4rem }
.fortune div, .fortune dd { display: flex; align-items: center; gap: 0.4rem }
.fortune dt { color: var(--dim); font-size: 0.85rem }
.fortune dd { color: var(--gold); font: 700 1.5rem var(--font-heading) }

.tools { display: flex }
.tools button { padding-inline: 0.6rem; border: 0; background: none; color: var(--chalk) }
.tools button:hover { background: #fff2 }
