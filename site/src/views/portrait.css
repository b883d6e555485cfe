.skin-0 { --skin: #fbdcc0 }
.skin-1 { --skin: #f1c39c }
.skin-2 { --skin: #dba577 }
.skin-3 { --skin: #bd8355 }
.skin-4 { --skin: #9c6844 }
.hair-0 { --hair: #33241c }
.hair-1 { --hair: #ece7df }
.hair-2 { --hair: #8c3f17 }
.hair-3 { --hair: #5f4630 }

.backdrop { fill: var(--vote); transition: fill 0.3s }
.coat { fill: var(--party-deep) }
.skin { fill: var(--skin) }
.hair { fill: var(--hair) }
.eyes, .line, .glass, .bells { fill: none; stroke: #2a1a12; stroke-linecap: round }
.eyes { stroke-width: 3.2 }
.line { stroke-width: 1.5 }
.glass { stroke-width: 0.9 }
.bells { stroke: var(--gold); stroke-width: 5 }
