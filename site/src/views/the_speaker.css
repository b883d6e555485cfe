svg { width: 6.5rem }
.line { fill: none; stroke: #2a1a12; stroke-width: 2; stroke-linecap: round }
.wig { fill: #f4f0e6; stroke: #b9b0a0; stroke-width: 1.2 }
