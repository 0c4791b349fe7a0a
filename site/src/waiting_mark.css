.waiting-mark { display: flex; flex-wrap: wrap; gap: .25rem; margin-block-start: .25rem }
