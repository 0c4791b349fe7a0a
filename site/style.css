@import "stet/look";

/* The blue of a machinist's layout dye. */
@palette { color: #1f4f9c; gray: cool }

.sign-in { width: 100%; max-width: 24rem; margin-inline: auto }
.signed-out { visibility: hidden }
.sign-in-again { width: 26rem; border: 0; background: none; box-shadow: none }
.sign-in-again[open] { display: grid; gap: 1rem }
.sign-in-again > .row { order: -1 }
.sign-in-again::backdrop { background: var(--background) }
fieldset[name=code] { display: contents }

.account > a { display: flex; flex: 1; align-items: center; gap: .5rem; min-width: 0; color: inherit; text-decoration: none }

.fields { display: grid; grid-template-columns: repeat(auto-fit, minmax(9rem, 1fr)); gap: 1rem; align-items: start }
.fields input, .fields select { min-width: 0; width: 100% }

.facts { display: flex; flex-wrap: wrap; gap: 1rem 3rem }
.facts dt { color: var(--muted-foreground); font-size: .85rem }
.facts dd { margin: 0; font-weight: 500; overflow-wrap: anywhere }
.facts .whole-row { flex-basis: 100% }
