.souvenir { position: relative; width: min(80%, 26rem, 52dvh) }
.sitter { position: absolute; right: -2rem; bottom: -0.7rem }

dl {
  display: grid;
  grid-template-columns: repeat(5, minmax(0, 1fr));
  width: min(100%, 38rem);
  margin-block: 0.3rem;
}

dl div { display: flex; flex-direction: column-reverse; justify-content: flex-end }
dt { color: var(--dim); font-size: clamp(0.7rem, 3.2vw, 0.85rem) }
dd { color: var(--gold); font: 700 2.2rem/1.1 var(--font-heading) }
.pledges dd { color: #eba1ff }

h3 { margin-top: 0.8rem }
.acts { justify-content: center; max-width: 60rem }
.acts li { margin: 0 }
