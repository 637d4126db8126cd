.note {
  width: fit-content;
  padding: .6rem .85rem;
  border-radius: .2rem var(--radius) var(--radius);
  background: var(--muted);
}
