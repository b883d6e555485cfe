.floor {
  display: flex;
  flex-direction: column;
  justify-content: center;
  gap: 0.6rem;
  min-height: 0;
}

.business { display: grid; justify-items: center; gap: 0.15rem; text-align: center }
.business h2 { font-size: clamp(1.5rem, 2.5vw, 2.5rem); line-height: 1.15; letter-spacing: 0 }
.business .tags { justify-content: center; margin-top: 0.3rem }
.blurb { color: var(--dim); font: italic 1.1rem/1.3 var(--font-heading) }

.diagram { position: relative; display: flex; min-height: 0 }

.stamp {
  position: absolute;
  top: 76%;
  left: 50%;
  padding: 0 0.4em;
  border: 0.16em double;
  border-radius: 0.2em;
  background: var(--paper);
  box-shadow: 0 0 0 3px var(--paper), 0 8px 24px #000a;
  color: #9f2620;
  font: 700 clamp(1rem, 2.3vw, 2.4rem)/1.3 var(--font-heading);
  letter-spacing: 0.08em;
  text-transform: uppercase;
  translate: -50% -50%;
  rotate: -7deg;
  pointer-events: none;
  animation: stamp 0.25s 0.3s ease-in backwards;
}

.stamp.passed { color: #17653f }
@keyframes stamp { from { scale: 3; opacity: 0 } }

/* It's sticky so that nothing above it, such as a notice, can push it out of the window. */
.vote-bar {
  position: sticky;
  bottom: 0;
  display: grid;
  gap: 0.6rem;
  width: min(100%, 44rem);
  margin-inline: auto;
}

.count { display: grid; grid-template-columns: 4.6rem 1fr 4.6rem; align-items: center }
.count p { color: var(--vote); line-height: 1 }
.count b { font: 700 2.1rem/1 var(--font-heading) }
.count p.vote-no { text-align: end }
.count p.vote-abstain { grid-column: 2; font-size: 0.8rem; text-align: center }

.bar { position: relative; display: flex; height: 0.75rem }
.bar span { background: var(--vote); transition: flex-grow 0.35s }

.bar::after {
  content: "";
  position: absolute;
  inset: -5px calc(50% - 1px);
  background: var(--chalk);
}

.verdict {
  display: flex;
  align-items: center;
  justify-content: space-between;
  gap: 1rem;
  min-height: 3rem;
}

.settlements { display: grid; justify-items: center; gap: 0.25rem }
.settlements:empty { position: absolute }

.warnings, .settlements p {
  padding: 0.2rem 0.7rem;
  border-radius: var(--radius);
  background: #9f2620;
  color: #fff;
  font-size: 0.87rem;
  line-height: 1.25;
  text-align: center;
}

.warnings { font-weight: 700 }
.warnings p { display: inline }
.overbooking { color: #ffe7a6 }
.settlements .kept { background: #17653f }
