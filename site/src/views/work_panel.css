.work { display: grid; gap: 0.2rem; font-size: 0.87rem }
.work header { margin: 0 }
.work button { width: 100%; margin-top: 0.2rem; font-weight: 700 }
.goal { display: flex; justify-content: space-between; margin-top: 0.15rem }
.hint { color: var(--faded); font-size: 0.8rem }

.track { position: relative; display: flex; height: 0.55rem; background: var(--rule) }
.track span { background: var(--vote); transition: width 1.2s, flex-grow 0.6s }
.track .funds { background: #d79a1e }

.halved::after {
  content: "";
  position: absolute;
  inset: -2px calc(50% - 1px);
  background: var(--ink);
}
