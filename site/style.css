@import "stet/look";

/* The build works out the page's colors from this one. `stet doc PAGE-PARTS.look` has the other settings, and the classes. */
@palette { color: #1f5673; gray: warm }

:root {
  --bitumen: #26221f;
  --road-paint: #f6c026;
  --stop: #c23a2b;
  --caution: #e39a12;
  --go: #3d9160;
}

/* The bar is a strip of road, with a painted line along its edge. */
.shell > header {
  background: var(--bitumen);
  border-bottom: 3px dashed var(--road-paint);
  box-shadow: 0 4px var(--bitumen);
}
.brand {
  color: var(--road-paint);
  font-weight: 800;
  text-transform: uppercase;
  letter-spacing: .03em;
}
.brand span { overflow: hidden; text-overflow: ellipsis; white-space: nowrap }
.brand svg { background: var(--road-paint); color: var(--bitumen) }
.account-link {
  display: flex;
  align-items: center;
  gap: .5rem;
  color: var(--foreground);
  text-decoration: none;
}

/* On a tablet the links need the room that the name takes. */
@media (48rem <= width < 66rem) {
  .brand span { display: none }
}

.struck-out { text-decoration: line-through; color: var(--muted-foreground) }
.pair {
  display: grid;
  grid-template-columns: repeat(auto-fit, minmax(13rem, 1fr));
  gap: 1rem;
  align-items: start;
}
.form-page { width: 100%; max-width: 44rem; margin-inline: auto }
.list small { white-space: normal }
.hint { display: block; margin-top: .25rem; color: var(--muted-foreground) }
td small { display: block; color: var(--muted-foreground) }

.gate { max-width: 30rem; margin-inline: auto; padding: 10vh 1rem 2rem }
.signed-out { visibility: hidden }
.sign-in-again { width: 26rem; border: 0; background: none; box-shadow: none }
.sign-in-again[open] { display: grid; gap: 1rem }
.sign-in-again > .row { order: -1 }
.sign-in-again::backdrop { background: var(--background) }
fieldset[name=code] { display: contents }

/* These are large, since they're tapped in a cab. */
.ticks {
  display: grid;
  grid-template-columns: repeat(auto-fill, minmax(8rem, 1fr));
  gap: .5rem;
  width: 100%;
}
.tick {
  display: flex;
  align-items: center;
  gap: .6rem;
  padding: .45rem .65rem;
  border: 1px solid var(--border);
  border-radius: var(--radius);
  cursor: pointer;
}
.tick small { display: block; color: var(--muted-foreground) }
.tick:has(:checked) {
  border-color: var(--primary);
  background: color-mix(in srgb, var(--primary) 10%, transparent);
}

.tiles {
  display: grid;
  grid-template-columns: repeat(auto-fill, minmax(min(19rem, 100%), 1fr));
  gap: .75rem;
  padding: 0;
  list-style: none;
}
.tile-buttons {
  display: flex;
  flex-wrap: wrap;
  align-items: center;
  justify-content: end;
  gap: .4rem;
  margin-top: auto;
}
.tiles:not(:has(li)), .tile-buttons:not(:has(*)) { display: none }

.event { display: flex; align-items: center; gap: .6rem }
.event > div { overflow-wrap: anywhere }
.event > svg { flex: none; color: var(--muted-foreground) }
tr:has(.serviced) { --row-background: color-mix(in srgb, var(--road-paint) 12%, var(--background)) }

.tiles.broad { grid-template-columns: repeat(auto-fit, minmax(min(28rem, 100%), 1fr)) }
.tiles.single { grid-template-columns: minmax(0, 1fr) }

.with-aside {
  display: grid;
  grid-template-columns: minmax(0, 3fr) minmax(0, 2fr);
  gap: 2rem;
  align-items: start;
}

@media (max-width: 56rem) {
  .with-aside { grid-template-columns: minmax(0, 1fr) }
}
