.chamber { display: block; width: 100%; user-select: none }
.bench { fill: none; stroke: #4a3027; stroke-width: 70; stroke-linecap: round }
text { text-anchor: middle; font-weight: 700 }

.wedge path { fill: none; stroke: var(--party); stroke-width: 4; stroke-linecap: round }
.wedge text { fill: var(--party); font-size: 16px; letter-spacing: 0.1em; text-transform: uppercase }

.plate { fill: var(--night); stroke: var(--vote); stroke-width: 1.5 }
.score { fill: #fff; font-size: 15px }

.coin {
  fill: var(--gold);
  stroke: var(--old-gold);
  stroke-width: 2;
  filter: drop-shadow(0 0 4px #f2c14eaa);
}
