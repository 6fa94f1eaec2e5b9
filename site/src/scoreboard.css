.scoreboard { display: grid; grid-template-columns: 1fr auto 1fr; gap: 1rem; align-items: start; padding: 1.75rem 1.5rem; border-radius: calc(var(--radius) * 1.6); background: var(--sea); color: #f3f8fb; text-align: center; print-color-adjust: exact }
p { margin: 0 }
.middle { align-self: center; max-width: 14rem }
.score { font: 700 clamp(1.9rem, 7vw, 4rem) / 1.1 var(--font-heading); color: var(--gold); white-space: nowrap }
.verdict { color: #cfe2ee }
.shore { display: grid; justify-items: center; gap: .15rem; min-width: 0; overflow-wrap: anywhere }
.shore h2 { margin: .5rem 0 0; font-size: clamp(1.05rem, 3vw, 1.5rem) }
.shore a { color: inherit; text-decoration: none }
.shore a:hover { text-decoration: underline }
.shore p { color: #b5cfe0 }
.shore .signing { display: flex; gap: .45rem; align-items: center; margin-top: .6rem; padding: .25rem .7rem; border-radius: 2rem; background: #ffffff1a; color: inherit; font-size: .85rem }
.shore .island { width: min(100%, 13rem) }
.far-hill { fill: #3f7d6a }
.near-hill { fill: #68a477 }
.pole { fill: none; stroke: #e9dfc8; stroke-width: 1.6; stroke-linecap: round }
.flag { fill: var(--club); stroke: #ffffff99; stroke-width: .6 }
.ripple { stroke: #8cc3e0; stroke-width: 1.2; stroke-linecap: round; opacity: .55 }

@media (max-width: 40rem) {
  .scoreboard { grid-template-columns: 1fr 1fr; padding: 1.25rem .75rem }
  .shore .signing { padding-inline: .5rem; font-size: .78rem }
  .middle { grid-column: 1 / -1; grid-row: 1; max-width: none }
}
