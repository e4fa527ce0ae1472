.road {
  --tyre: #171412;
  --sky: color-mix(in srgb, #6db4d6 28%, var(--background));
  --haze: color-mix(in srgb, #f3b25c 28%, var(--background));
  --dirt: color-mix(in srgb, #c8642a 65%, var(--background));
  --wheel: radial-gradient(circle, #d6d0c8 0 2.5px, var(--tyre) 3.5px 8px, transparent 9px);
  display: flex;
  align-items: start;
  gap: 6px;
  padding: 1.5rem 1rem 0;
  overflow-x: auto;
  border-bottom: .6rem solid #4a443f;
  border-radius: var(--radius);
  background: linear-gradient(var(--sky), var(--haze) 72%, var(--dirt) 72%);
}
.truck { flex: none; width: 100px; height: 64px }
.cab { fill: var(--road-paint); stroke: var(--tyre); stroke-width: 1.5 }
.glass { fill: #2f4858 }
.metal { fill: var(--tyre) }
circle { fill: #d6d0c8; stroke: var(--tyre); stroke-width: 5.5 }

.trailer {
  position: relative;
  display: grid;
  place-items: center;
  flex: 0 1 11rem;
  min-width: max-content;
  height: 42px;
  margin-top: 8px;
  padding-inline: .5rem;
  border: 1.5px solid var(--tyre);
  border-bottom-width: 4px;
  border-radius: 3px;
  background: #fffdf9;
  color: var(--bitumen);
  font-weight: 700;
  text-decoration: none;
}
.trailer:hover { text-decoration: underline }
.trailer:first-of-type { margin-left: -36px }
.trailer.flagged { background: var(--stop); color: white }

/* These are the drawbar and the wheels. */
.trailer::before {
  content: "";
  position: absolute;
  inset: auto 100% -4px auto;
  width: 9px;
  border-top: 3px solid var(--tyre);
}
.trailer::after {
  content: "";
  position: absolute;
  inset: auto 2px -18px auto;
  width: 36px;
  height: 18px;
  background: var(--wheel) 0 0 / 18px 18px;
}

.facts { display: grid; grid-template-columns: repeat(auto-fit, minmax(9.5rem, 1fr)); gap: 1rem }
.facts dt { color: var(--muted-foreground); font-size: .9em }
.facts dd { margin: 0; font-weight: 600 }
