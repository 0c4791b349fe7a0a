.drawing {
  /* The highlight that makes a flat color read as a round bar. */
  --shine: linear-gradient(#0003, #fff7 28%, #fff0 55%, #0005);
  display: grid;
  gap: .75rem;
  margin: .25rem 0 0;
}

.bar { display: flex; height: 2.75rem }
.bar.large { height: 4.5rem }
.bar > div { min-width: 3px; border-radius: 2px }
.bar > .saw { flex: none; width: 3px; margin: -6px 1px }

.steel { background: var(--shine), #98a2ae }
.piece { background: var(--shine), #e8a23a; display: grid; place-items: center }
.shaft { background: var(--shine), #2a63c2 }
.gone { border: 1px dashed var(--muted-foreground) }
.saw { background: #d92d20 }

figcaption { display: flex; flex-wrap: wrap; gap: .25rem 1rem; margin: 0; color: var(--muted-foreground); font-size: .8125rem }
figcaption span { display: inline-flex; align-items: center; gap: .4rem }
figcaption i { width: .8rem; height: .8rem; border-radius: 2px }
figcaption .saw { width: 3px }
