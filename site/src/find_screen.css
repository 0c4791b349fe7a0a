.finder { display: grid; gap: 2rem; align-items: start }
.finder form { max-width: none }
.finder form h2 { margin: .25rem 0 -.5rem; font-size: 1rem }
.other-grades label { margin-bottom: .4rem }
.other-grades small { display: block; margin-top: .4rem }
.pair { display: grid; grid-template-columns: repeat(2, minmax(0, 1fr)); gap: .75rem }

@media (min-width: 64rem) {
  .finder { grid-template-columns: 19rem minmax(0, 1fr) }
  .finder form { position: sticky; top: 1rem }
}

.offers { display: grid; grid-template-columns: repeat(auto-fill, minmax(17rem, 1fr)); gap: .75rem; margin: 0; padding: 0 }
.offers li { display: flex; align-items: center; gap: .75rem; margin: 0; padding: 1rem }
.offers small { display: block; color: var(--muted-foreground) }

.bar-end {
  flex: none;
  width: 2.5rem;
  aspect-ratio: 1;
  border: 2px solid #6b7480;
  border-radius: 50%;
  background: conic-gradient(#8d97a3, #eef1f4, #8d97a3, #eef1f4, #8d97a3);
}
