@import "stet/look";

/* The blue of a machinist's layout dye. */
@palette { color: #1f4f9c; gray: cool }

.sign-in { width: 100%; max-width: 24rem; margin-inline: auto }
.signed-out { visibility: hidden }
.sign-in-again { width: 26rem; border: 0; background: none; box-shadow: none }
.sign-in-again[open] { display: grid; gap: 1rem }
.sign-in-again > .row { order: -1 }
.sign-in-again::backdrop { background: var(--background) }
fieldset[name=code] { display: contents }

.account > a { display: flex; flex: 1; align-items: center; gap: .5rem; min-width: 0; color: inherit; text-decoration: none }
nav a { position: relative }
.count { position: absolute; inset-block-start: .45rem; inset-inline-end: .6rem; line-height: 1.5; padding-inline: .45em; border-radius: 1em; background: #f2b04c; color: #1c1408; font-size: .75rem; font-weight: 700 }

form.new-bar { max-width: none }
.fields { display: flex; flex-wrap: wrap; gap: 1rem }
.fields > * { flex: 1 1 7rem }
.fields > :first-child, .fields.long > * { flex-basis: 18rem }
.fields input, .fields select { min-width: 0; width: 100% }

.facts { display: flex; flex-wrap: wrap; gap: 1rem 3rem }
.facts dt { color: var(--muted-foreground); font-size: .85rem }
.facts dd { margin: 0; font-weight: 500; overflow-wrap: anywhere }
.facts .whole-row { flex-basis: 100% }

.input > input { min-width: 0; width: 100% }
.unit { padding-inline-end: .4rem; color: var(--muted-foreground) }

/* The top of a card, which has a title at one end and a figure or a badge at the other. */
.heading { display: flex; justify-content: space-between; align-items: start; gap: 1rem }
.heading h3 { display: flex; flex-wrap: wrap; align-items: center; gap: .25rem .5rem; margin: 0; font-size: 1.05rem }
.heading h3 a { color: inherit; text-decoration: none }
.heading h3 a:hover { text-decoration: underline }
.heading small { color: var(--muted-foreground) }
.heading > .status { flex: none }

.request { gap: .9rem; overflow-wrap: anywhere }
.request > * { margin-block: 0; max-width: none }
form.answer { display: flex; flex-flow: row wrap; align-items: start; gap: .5rem; max-width: none }
.answer > div { flex: 1 1 16rem }
.answer textarea { display: block; width: 100%; min-height: 0; resize: none }
.answer > button { margin: 0 }

.two-lines strong { display: block }
.two-lines small { display: block; color: var(--muted-foreground) }

.crew > li { flex-wrap: wrap }
.crew > li > div { flex-basis: 14rem }
