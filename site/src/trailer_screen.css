.odometer {
  display: flex;
  align-items: center;
  gap: 2px;
  padding: 4px;
  border-radius: var(--radius);
  background: var(--bitumen);
  color: #fffdf9;
}
.digit {
  padding: 0 .3em;
  border-radius: 2px;
  background: linear-gradient(#171412, #4a443f, #171412);
  font-size: 1.4rem;
  font-weight: 700;
  font-variant-numeric: tabular-nums;
}
.unit { padding-inline: .5em; color: var(--road-paint); font-weight: 700 }
