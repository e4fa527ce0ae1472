.plan { display: flex; flex-direction: column; gap: .75rem; min-width: 0; padding: 1rem; margin: 0 }
.plan h3, .plan p { margin: 0 }
.plan h3 { font-size: 1.15em }
