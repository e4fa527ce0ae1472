.defect { display: flex; flex-direction: column; gap: .55rem; padding: .85rem 1rem; margin: 0 }
.heading { display: flex; align-items: baseline; gap: .5rem }
.heading h3 { flex: 1; margin: 0; font-size: 1em; overflow-wrap: anywhere }
.badge { flex: none }
.reported, .repeat { margin: 0; color: var(--muted-foreground); font-size: .9em }
.repeat { padding-inline-start: .6rem; border-inline-start: 2px solid var(--border) }
.words { color: var(--foreground); overflow-wrap: anywhere }
.defect-line { display: flex; align-items: baseline; gap: .5rem; margin: 0 }
.defect-line span { overflow-wrap: anywhere }
.in-full { --gap: .55rem }
