.lanes { display: grid; grid-template-columns: repeat(3, minmax(0, 1fr)); gap: 1rem }
.lane {
  display: flex;
  flex-direction: column;
  gap: .6rem;
  padding: .75rem .6rem;
  border-top: 4px solid;
  border-radius: var(--radius);
  background: color-mix(in srgb, var(--muted) 65%, transparent);
}
.lane-due { border-color: var(--stop) }
.lane-coming_up { border-color: var(--caution) }
.lane-claimed { border-color: var(--primary) }
.lane > h2, .lane > p { margin: 0; padding-inline: .4rem }
.need {
  display: flex;
  align-items: center;
  gap: .4rem;
  font-size: .9em;
  font-weight: 600;
  text-decoration: none;
}
.tally { margin-inline-start: .25rem; color: var(--muted-foreground); font-weight: 400 }

/* In one column, the work in hand comes first. */
@media (max-width: 60rem) {
  .lanes { grid-template-columns: minmax(0, 1fr) }
  .lane-claimed { order: -1 }
}
