.routes { display: flex; flex-wrap: wrap; align-items: center; gap: .4rem }
.routes button { border-radius: 1rem; flex: none }

@media (max-width: 40rem) {
  .routes { flex-wrap: nowrap; overflow-x: auto }
}
