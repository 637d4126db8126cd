.stats { gap: .75rem; margin-bottom: 1.5rem }
.stats > div {
  padding: .9rem 1.1rem;
  border: 1px solid var(--border);
  border-radius: var(--radius);
  background: var(--card);
}
