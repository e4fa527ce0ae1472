/* The delay keeps a forecast from flickering when the next one comes quickly. */
.stale { opacity: .45; transition: opacity .2s .2s }
