.known {
  display: grid;
  gap: .4rem;
  padding: .75rem;
  border-radius: var(--radius);
  background: var(--muted);
}
.tick { min-height: 3rem }
