.blueprint * { fill: #24406e; stroke: #a9c4ee; stroke-width: 1.2; stroke-linejoin: round }
.blueprint .haze, .blueprint .beam { fill: none; stroke-dasharray: 3 6; opacity: 0.45 }

.painted { transition: clip-path 1.2s }
.lighthouse { --sky: #55498c; --haze: #ff9d6b55; --ground: #3d3946 }
.viaduct { --sky: #8cc7e8; --haze: #fff3c455; --ground: #4f8a45; --hills: #78a887 }
.observatory { --sky: #151a40; --haze: #7d6be033; --ground: #2f5a4c; --hills: #35356e }

.painted .sky { fill: var(--sky) }
.painted .haze { fill: var(--haze) }
.painted .ground { fill: var(--ground) }
.painted .hills { fill: var(--hills) }
.painted .water { fill: #3593a3 }
.painted .stone { fill: #f7efdc; stroke: #f7efdc; stroke-width: 0.6 }
.painted .red { fill: #c8443a }
.painted .iron { fill: #2b2530 }
.painted .lamp { fill: var(--gold) }
.painted .beam { fill: #ffe9a399 }
.stars.stars { stroke: #fff8e0; stroke-width: 3; stroke-linecap: round }
