.chamber { display: block; width: 100%; user-select: none }
.bench { fill: none; stroke: #4a3027; stroke-width: 70; stroke-linecap: round }
.wedge path { fill: none; stroke: var(--party); stroke-width: 4; stroke-linecap: round }

.wedge text {
  fill: var(--party);
  font-size: 17px;
  font-weight: 700;
  letter-spacing: 0.1em;
  text-anchor: middle;
  text-transform: uppercase;
}
