.business { display: grid; justify-items: center; gap: 0.15rem; text-align: center }
.business h2 { font-size: clamp(1.5rem, 2.5vw, 2.5rem); line-height: 1.15; letter-spacing: 0 }
.business .tags { justify-content: center; margin-top: 0.3rem }
.blurb { color: var(--dim); font: italic 1.1rem/1.3 var(--font-heading) }
