.duels { padding: 0; list-style: none; border: 1px solid var(--border); border-radius: var(--radius); background: var(--card) }
.duels li { display: grid; grid-template-columns: 1fr auto 1fr; gap: clamp(.5rem, 3vw, 1.5rem); align-items: center; margin: 0; padding: .85rem clamp(.6rem, 3vw, 1.25rem) }
.duels li + li { border-top: 1px solid var(--border) }
.first, .second { display: grid; gap: .3rem .6rem; align-items: baseline; min-width: 0; color: var(--muted-foreground) }
.first { grid-template: "name total" "bar bar" / 1fr auto }
.second { grid-template: "total name" "bar bar" / auto 1fr; text-align: end }
.won, .tied { color: var(--foreground) }
.won { font-weight: 650 }
.name { grid-area: name; overflow-wrap: anywhere; color: inherit; text-decoration-color: color-mix(in srgb, currentColor 35%, transparent) }
.total { grid-area: total; font-size: 1.2rem; font-variant-numeric: tabular-nums }
.bar { grid-area: bar; display: flex; height: .35rem; border-radius: 1rem; background: var(--muted) }
.first .bar { justify-content: end }
.bar span { border-radius: inherit; background: color-mix(in srgb, var(--muted-foreground) 40%, transparent) }
.won .bar span { background: var(--gold) }
.tied .bar span { background: var(--target-blue) }
.working { grid-column: 1 / -1; display: flex; flex-wrap: wrap; gap: 0 .9rem; color: var(--muted-foreground); font-weight: 400 }
.second .working { justify-content: end }
.duels li:has(.working) > div { align-self: start }
.points { padding: .2rem .6rem; border-radius: 1rem; background: var(--muted); font-weight: 650; font-variant-numeric: tabular-nums }
.footnotes { display: grid; grid-template-columns: repeat(auto-fit, minmax(15rem, 1fr)); gap: 1.25rem 3rem; align-items: start }
.footnotes > div { display: grid; gap: .3rem; overflow-wrap: anywhere }
.footnotes p, .footnotes h3 { margin: 0 }
.remarks { font-style: italic }
.footnotes h4 { margin: .5rem 0 0 }
.reserves { margin: 0; padding: 0; list-style: none }
.reserves li { display: grid; grid-template: "name par total" / 1fr auto 2rem; gap: 0 1rem; align-items: baseline; margin: 0; padding-block: .3rem; border-bottom: 1px dashed var(--border) }
.reserves .total { font-size: 1rem; text-align: end }
