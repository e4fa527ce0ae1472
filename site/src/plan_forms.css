.planner { display: grid; grid-template-columns: minmax(0, 3fr) minmax(0, 2fr); gap: 2rem; align-items: start }
.stale { opacity: .45; transition: opacity .2s .2s }

@media (max-width: 56rem) {
  .planner { grid-template-columns: minmax(0, 1fr) }
}
