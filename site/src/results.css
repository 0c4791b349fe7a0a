#results { scroll-margin-top: 4.5rem }
.results-heading { justify-content: space-between; align-items: start }

.best { border-color: var(--primary); box-shadow: 0 0 0 1px var(--primary) }
.waste { flex: none; text-align: end }
.waste strong { display: block; font-size: 1.25rem; line-height: 1.2 }
.offer { display: flex; flex-wrap: wrap; align-items: center; gap: 1rem 1.5rem }
.offer > div { flex: 1 1 20rem; min-width: 0 }
