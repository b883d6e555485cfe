p {
  align-self: center;
  padding: 0.2rem 0.9rem;
  border: 1px solid;
  border-radius: var(--radius);
  font-size: 0.87rem;
  text-align: center;
}

.omen { border-color: #e5655c88; background: #e5655c22 }
.counsel { border-color: #f2c14e66; background: #f2c14e18 }
