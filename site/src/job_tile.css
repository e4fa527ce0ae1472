.job { display: flex; flex-direction: column; gap: .55rem; padding: .85rem 1rem; margin: 0 }
.heading { display: flex; align-items: baseline; gap: .5rem }
.heading h3 { flex: 1; margin: 0; font-size: 1em; overflow-wrap: anywhere }
.heading .badge { flex: none }
.count {
  display: flex;
  flex-wrap: wrap;
  justify-content: space-between;
  column-gap: 1rem;
  margin: 0;
  color: var(--muted-foreground);
  font-size: .9em;
}
.gauge { height: .45rem; overflow: hidden; border-radius: 1rem; background: var(--muted) }
.gauge div { height: 100% }
.fill-due { background: var(--stop) }
.fill-soon { background: var(--caution) }
.fill-fine { background: var(--go) }
