.welcome { display: grid; gap: 2.5rem 4rem; align-content: center; align-items: center; max-width: 64rem; min-height: 100dvh; margin-inline: auto; padding: 1.5rem }
.name { display: flex; align-items: center; gap: .5rem; color: var(--primary-text); font-size: 1.1rem; font-weight: 700 }
.pitch { color: var(--muted-foreground); font-size: 1.1rem }
h1 { font-size: clamp(1.75rem, 4vw, 2.6rem); line-height: 1.12 }

@media (min-width: 52rem) {
  .welcome { grid-template-columns: minmax(0, 1fr) 24rem }
}
