.souvenir { position: relative; width: min(80%, 26rem, 52dvh) }
.sitter { position: absolute; right: -2rem; bottom: -0.7rem }

.record {
  display: grid;
  grid-template-columns: repeat(4, 1fr);
  gap: 0 1.5rem;
  margin-block: 0.3rem;
}

.record div { display: flex; flex-direction: column-reverse; justify-content: flex-end }
.record dt { color: var(--dim); font-size: 0.85rem }
.record dd { color: var(--gold); font: 700 2.2rem/1.1 var(--font-heading) }

h3 { margin-top: 0.8rem }
.acts { justify-content: center; max-width: 60rem }
.acts li { margin: 0 }
