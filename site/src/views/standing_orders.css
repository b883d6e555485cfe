.orders {
  display: grid;
  grid-template-columns: repeat(auto-fit, minmax(min(100%, 22rem), 1fr));
  gap: 1rem 2rem;
  counter-reset: order;
}

.orders li {
  margin: 0;
  padding-top: 0.6rem;
  border-top: 1px solid var(--rule);
  counter-increment: order;
}

.orders h3 { font-size: 1.2rem }

.orders h3::before {
  content: "§ " counter(order) " ";
  margin-right: 0.3rem;
  color: var(--old-gold);
}
