.plate {
  display: inline-block;
  padding: 0 .45em;
  border: 1.5px solid currentColor;
  border-radius: .25em;
  background: var(--card);
  color: var(--foreground);
  font-size: .9em;
  font-weight: 700;
  letter-spacing: .04em;
  text-decoration: none;
  white-space: nowrap;
}
a.plate:hover { background: var(--road-paint); color: var(--bitumen) }
.plates { display: inline-flex; flex-wrap: wrap; gap: .25rem }
