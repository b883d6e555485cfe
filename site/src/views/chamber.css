.chamber { display: block; width: 100%; user-select: none }
.bench { fill: none; stroke: #4a3027; stroke-width: 70; stroke-linecap: round }
text { text-anchor: middle; font-weight: 700 }

.wedge path { fill: none; stroke: var(--party); stroke-width: 4; stroke-linecap: round }
.wedge text { fill: var(--party); font-size: 16px; letter-spacing: 0.1em; text-transform: uppercase }

.plate { fill: var(--night); stroke: var(--vote); stroke-width: 1.5 }
.score { fill: #fff; font-size: 15px }

.coin {
  fill: var(--gold);
  stroke: var(--old-gold);
  stroke-width: 2;
  filter: drop-shadow(0 0 4px #f2c14eaa);
}

/* When the vote is called, the ayes rise and the noes shake their heads, from left to right. */
.divided .vote-aye .figure { animation: rise 0.5s }
.divided .vote-no .figure { animation: shake 0.5s }
.divided .coin { transition: translate 0.9s cubic-bezier(0.3, 1.4, 0.6, 1), opacity 0.5s }
@starting-style { .divided .coin { translate: 0 -70px; opacity: 0 } }
@keyframes rise { 45% { translate: 0 -16px } }
@keyframes shake { 25% { rotate: -14deg } 70% { rotate: 14deg } }
