.settlements { display: grid; justify-items: center; gap: 0.25rem }
.settlements:empty { position: absolute }

.warnings, .settlements p {
  padding: 0.2rem 0.7rem;
  border-radius: var(--radius);
  background: #9f2620;
  color: #fff;
  font-size: 0.87rem;
  line-height: 1.25;
  text-align: center;
}

.warnings { font-weight: 700 }
.warnings p { display: inline }
.overbooking { color: #ffe7a6 }
.settlements .kept { background: #17653f }
