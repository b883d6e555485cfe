.thanks li {
  display: grid;
  grid-template-columns: 2.3rem 1fr auto;
  align-items: center;
  gap: 0.5rem;
  margin: 0;
  padding-block: 0.35rem;
  border-top: 1px solid var(--rule);
  font-size: 0.87rem;
}

.thanks q { display: block; font: italic 0.95rem/1.15 var(--font-heading) }
.thanks span { color: var(--old-gold); font-size: 0.8rem; font-weight: 700 }
