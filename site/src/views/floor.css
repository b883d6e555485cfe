.floor {
  display: flex;
  flex-direction: column;
  justify-content: center;
  gap: 0.6rem;
  min-height: 0;
}

.diagram { position: relative; display: flex; min-height: 0 }

.stamp {
  position: absolute;
  top: 76%;
  left: 50%;
  padding: 0 0.4em;
  border: 0.16em double;
  border-radius: 0.2em;
  background: var(--paper);
  box-shadow: 0 0 0 3px var(--paper), 0 8px 24px #000a;
  color: #9f2620;
  font: 700 clamp(1rem, 2.3vw, 2.4rem)/1.3 var(--font-heading);
  letter-spacing: 0.08em;
  text-transform: uppercase;
  translate: -50% -50%;
  rotate: -7deg;
  pointer-events: none;
  animation: stamp 0.25s 0.3s ease-in backwards;
}

.stamp.passed { color: #17653f }
@keyframes stamp { from { scale: 3; opacity: 0 } }
