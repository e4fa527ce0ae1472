.outlook { display: grid; gap: .5rem; padding: .85rem 1rem; margin: 0 }
.outlook p { margin: 0 }
.heading { display: flex; flex-wrap: wrap; align-items: center; gap: .5rem }
.kind { flex: 1 }
.falling-due { margin: 0; padding: 0; list-style: none }

.strip {
  position: relative;
  height: .6rem;
  margin: 1.2rem .4rem 0;
  border-radius: 2px;
  background: var(--stop);
}
.clear { height: 100%; border-radius: 2px 0 0 2px; background: var(--go) }
.post {
  position: absolute;
  bottom: 0;
  width: 2px;
  height: 1.2rem;
  translate: -1px;
  background: var(--foreground);
}
.post::before {
  content: "";
  position: absolute;
  top: -7px;
  left: -5px;
  width: 12px;
  height: 12px;
  box-sizing: border-box;
  rotate: 45deg;
  border: 1.5px solid var(--bitumen);
  border-radius: 2px;
  background: var(--road-paint);
}
.ends {
  display: flex;
  justify-content: space-between;
  margin-inline: .4rem;
  color: var(--muted-foreground);
}
