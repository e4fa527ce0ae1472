.mechanic {
  display: flex;
  align-items: center;
  gap: .5rem;
  margin-inline-end: auto;
  line-height: 1.2;
}
.mechanic b { font-weight: 600 }
.mechanic small { display: block; color: var(--muted-foreground) }
