.seat { cursor: pointer; outline: none }
.halo { fill: transparent }
.halo.lit { fill: #fff; filter: drop-shadow(0 0 8px #fff9) }
.seat:focus-visible .halo { stroke: var(--gold); stroke-width: 5 }

.plate { fill: var(--night); stroke: var(--vote); stroke-width: 1.5 }
.score { fill: #fff; font-size: 17px; font-weight: 700; text-anchor: middle }
.called .plate { fill: var(--gold); stroke: var(--old-gold) }
.called .score { fill: var(--ink) }

.coin {
  fill: var(--gold);
  stroke: var(--old-gold);
  stroke-width: 2;
  filter: drop-shadow(0 0 4px #f2c14eaa);
}

.at-risk .coin {
  stroke: #ff2f24;
  stroke-width: 4;
  filter: drop-shadow(0 0 2px #000);
  animation: tremble 2.4s infinite;
}

@keyframes tremble { 4%, 12% { translate: -2px } 8%, 16% { translate: 2px } 20% { translate: 0 } }
.star { fill: #5a3a00 }

/* A favor that's been called for the great work keeps its star, though its coin has gone. */
.star.bare {
  fill: var(--gold);
  stroke: var(--night);
  stroke-width: 4;
  stroke-linejoin: round;
  paint-order: stroke;
}

.blank { fill: #fff; stroke: var(--night); stroke-width: 1.5 }

.dots {
  fill: none;
  stroke: var(--old-gold);
  stroke-width: 3;
  stroke-dasharray: 0 1;
  stroke-linecap: round;
}

.project { fill: #123f6b; stroke: #7dbdf0; stroke-width: 1.5 }
.hammer { color: #fff }
.hammer :global(svg) { fill: currentColor }

.mark { --mark: #e05cff; color: #2b0836 }
.ring { fill: none; stroke: var(--mark); stroke-width: 6 }
.patch { fill: var(--mark) }
.mark :global(svg) { stroke-width: 3 }
.mark-offered .ring { stroke-dasharray: 1.3 0.7 }
.mark-grudge { --mark: #000; color: #fff }

.mark-grudge .ring {
  filter: drop-shadow(0 0 1px #fff) drop-shadow(0 0 1px #fff) drop-shadow(0 0 1px #fff);
}

.mark-grudge :global(svg) { fill: currentColor; stroke-width: 1 }

/* When the vote is called, the ayes rise and the noes shake their heads, from left to right. */
.divided.vote-aye .figure { animation: rise 0.5s }
.divided.vote-no .figure { animation: shake 0.5s }
@keyframes rise { 45% { translate: 0 -16px } }
@keyframes shake { 25% { rotate: -14deg } 70% { rotate: 14deg } }

.divided :is(.coin, .star) {
  transition: translate 0.9s cubic-bezier(0.3, 1.4, 0.6, 1), opacity 0.5s;
}

@starting-style { .divided :is(.coin, .star) { translate: 0 -70px; opacity: 0 } }
