@import "stet/look";

/* Deep water, with the gold, red and blue of a target face. */
@palette { color: #14587a; gray: cool }

:root {
  --font-heading: "Iowan Old Style", "Palatino Linotype", Palatino, Georgia, "Liberation Serif", serif;
  --font-size: 15px;
  --sea: linear-gradient(#17516f, #0b2c42);
  --gold: #f2c233;
  --target-red: #d9453a;
  --target-blue: #3f9fd0;
}

h1 { font-size: 2rem }
@media (max-width: 40rem) { h1 { font-size: 1.55rem } }
h2 { font-family: var(--font-heading); font-size: 1.4rem }
main.flow > section, main.flow .columns > section { border-top: 0; padding-top: 0 }

/* The frame */
.brand { font-family: var(--font-heading); font-size: 1.2rem; white-space: nowrap }
.roundel { width: 1.6rem; height: 1.6rem; flex: none }
.ring-blue { fill: var(--target-blue) }
.ring-red { fill: var(--target-red) }
.ring-gold { fill: var(--gold) }
.account-links, .account-links > a { flex-wrap: nowrap; --gap: .5rem }
.account-links > a.row { color: inherit; text-decoration: none }
.account-name { max-width: 10rem; overflow: hidden; text-overflow: ellipsis; white-space: nowrap }
@media (max-width: 72rem) { .account-name { display: none } }
@media (48rem <= width <= 60rem) { .shell > header nav svg { display: none } }

/* Forms */
dialog input[role=combobox] { width: 100% }
.small-form { width: 100%; max-width: 28rem; margin-inline: auto }
.fields { display: grid; gap: 1rem; grid-template-columns: repeat(auto-fit, minmax(11rem, 1fr)); align-items: start }
.entrants { display: grid; grid-template-columns: repeat(auto-fit, minmax(11rem, 1fr)) }
.inline-form { flex: 1; align-items: start }
.inline-form > div { flex: 1; min-width: 9rem }

/* Signing in */
.sign-in { width: 100%; max-width: 24rem; margin-inline: auto }
.signed-out { visibility: hidden }
.sign-in-again { width: 26rem; border: 0; background: none; box-shadow: none }
.sign-in-again[open] { display: grid; gap: 1rem }
.sign-in-again > .row { order: -1 }
.sign-in-again::backdrop { background: var(--background) }
fieldset[name=code] { display: contents }

/* Clubs */
.club-red { --club: #d2453b }
.club-orange { --club: #e07b24 }
.club-gold { --club: #d1a116 }
.club-green { --club: #3f9150 }
.club-teal { --club: #18999a }
.club-blue { --club: #3577d1 }
.club-purple { --club: #8a5bc7 }
.club-slate { --club: #6b7c8d }
.pennant { width: 1.25em; height: 1.25em; flex: none; fill: var(--club) }
.pennant line { stroke: var(--muted-foreground); stroke-width: 1.4; stroke-linecap: round }
.cards { display: grid; gap: 1rem; grid-template-columns: repeat(auto-fill, minmax(min(19rem, 100%), 1fr)); padding: 0; list-style: none }
.cards > li { margin: 0 }
.club-card { position: relative; display: flex; gap: 1rem; align-items: center; overflow-wrap: anywhere }
.club-card hgroup { flex: 1 }
.club-card .pennant { font-size: 2rem }
.cover { color: inherit; text-decoration: none }
.cover::after { content: ""; position: absolute; inset: 0 }
.card:has(.cover:hover) { border-color: var(--primary) }
header > .club-card { flex: 1 1 16rem }
.club-lists { --column-width: 20rem }
.people > li { display: grid; grid-template-columns: auto minmax(0, 1fr) auto auto; align-items: center; gap: 0; overflow-wrap: anywhere }
.people > li > :first-child { grid-row: span 2; margin-inline-end: .75rem }
.people > li > :is(.badge, button) { margin-inline-start: .75rem }
.people .address { grid-area: 2 / 2 / auto / -1 }
/* An address is all that tells namesakes apart, so it's never cut off. */
.address, [role=option] { white-space: normal; overflow-wrap: anywhere }
.person { display: grid }
.officers { display: flex; flex-wrap: wrap; gap: .5rem 3rem }
.officers dt { color: var(--muted-foreground); font-size: .85rem; font-weight: 400 }
.officers dd { margin: 0; font-weight: 500; overflow-wrap: anywhere }

/* Lists of matches */
.club-matches h3 { overflow-wrap: anywhere }
.season-picker { width: auto }
.week { margin-top: 1.75rem; display: grid; gap: .6rem }
.week h2 { margin: 0; font-size: 1.15rem }
.week h2 small { margin-inline-start: .5em; color: var(--muted-foreground); font-weight: 400 }
.match-list { container-type: inline-size; padding: 0; list-style: none; border: 1px solid var(--border); border-radius: var(--radius); background: var(--card); overflow: hidden }
.match-list li { margin: 0 }
.match-list li + li { border-top: 1px solid var(--border) }
.match-line { display: grid; grid-template-columns: 1fr 4.5rem 1fr; gap: .3rem .5rem; align-items: center; padding: .75rem 1rem; color: inherit; text-decoration: none; outline-offset: -2px }
.match-line:hover { background: var(--accent) }
.match-line .first, .match-line .second { display: flex; gap: .5rem; align-items: center; min-width: 0; overflow-wrap: anywhere }
.match-line .first { flex-direction: row-reverse; text-align: end }
.match-line .won { font-weight: 650 }
.match-line .outcome { text-align: center; color: var(--muted-foreground); white-space: nowrap }
.match-line .outcome.final { color: var(--foreground); font-weight: 700; font-size: 1.1rem; font-variant-numeric: tabular-nums }
.match-line .about { grid-column: 1 / -1; display: flex; gap: .6rem; align-items: center; justify-content: center; color: var(--muted-foreground) }
@container (max-width: 28rem) {
  .match-line { grid-template: "first outcome" "second outcome" "about about" / 1fr auto }
  .match-line .first { grid-area: first; flex-direction: row; text-align: start }
  .match-line .second { grid-area: second }
  .match-line .outcome { grid-area: outcome }
  .match-line .about { grid-area: about; justify-content: space-between }
}
@container (min-width: 50rem) {
  .match-line { grid-template-columns: 1fr 5rem 1fr 19rem }
  .match-line .about { grid-column: auto; justify-content: end }
}
.proposal { display: flex; flex-wrap: wrap; gap: .75rem; align-items: center; justify-content: space-between }

/* A wax seal marks a sheet that's signed but not yet opened. */
.seal { display: inline-grid; place-items: center; flex: none; width: 3.2rem; height: 3.2rem; border-radius: 47% 53% 50% 50% / 52% 48% 52% 48%; background: #a72f28; color: #ffe9e4; box-shadow: inset 0 0 0 .25rem #bf4037, inset 0 0 0 .35rem #8b231e, 0 1px 3px #0005 }
.seal svg { width: 45%; height: 45% }
.seal.small { width: 1.25rem; height: 1.25rem; box-shadow: none }
.seal.small svg { width: 60%; height: 60% }

/* A club's own sheet */
.own-sheet { width: 100%; max-width: 44rem; margin-inline: auto }
.own-sheet hgroup svg { display: inline; vertical-align: -.15em }
.own-sheet .signed { display: flex; gap: 1rem; align-items: center; font-weight: 500 }
.own-sheet footer { align-items: center }
.score-lines > div { padding-block: .4rem; border-bottom: 1px solid var(--border) }
.score-lines label { display: grid; grid-template-columns: 1fr 6rem; align-items: center; gap: 1rem; overflow-wrap: anywhere }
.score-lines label > * { grid-column: auto }
.score-lines .par { display: block }
.score-lines label + .par { margin-top: -.4rem }
.score-lines label:has(+ .par) .name { margin-block: .4rem } /* room for that, if the name wraps */
.newcomer { display: grid; grid-template-columns: minmax(0, 1fr) auto 6rem; gap: .5rem; align-items: start }
.newcomer input { width: 100% }
.score-lines input[inputmode] { text-align: end; font-size: 1.1rem; font-variant-numeric: tabular-nums }
.score-lines .field-error { display: block; text-align: end }
.paper { padding: 0; list-style: none }
.paper li { display: flex; justify-content: space-between; align-items: baseline; gap: 1rem; margin: 0; padding-block: .5rem; border-bottom: 1px dashed var(--border); overflow-wrap: anywhere }
.paper .total { flex: none; font-size: 1.2rem; font-weight: 600; font-variant-numeric: tabular-nums }

/* An archer's page */
.archer { min-width: 0; overflow-wrap: anywhere }

/* The front page */
.masthead { position: relative; min-height: 10rem; padding: 2rem; align-items: start; overflow: hidden; border-radius: calc(var(--radius) * 1.6); background: var(--sea); color: #f3f8fb }
.masthead:has(select) { min-height: 13.5rem }
.masthead > * { position: relative }
.masthead h1 { font-size: clamp(1.7rem, 5vw, 2.6rem) }
.masthead p { color: #cfe2ee }
.masthead .archipelago { position: absolute; inset: auto 1.5rem .5rem auto; display: flex; align-items: end; width: 42% }
.archipelago svg:nth-child(odd) { width: 28%; margin-bottom: 1.5rem; opacity: .75 }
.archipelago svg:nth-child(even) { width: 44% }
.league-table th:first-child, .league-table td:first-child { width: 3.5rem }
.league-table th:nth-child(2) { width: 28% }
.league-table .walkovers { display: none; font-size: .75rem }
@media (max-width: 76rem) {
  .league-table :is(th, td):nth-child(8) { display: none }
  .league-table .walkovers { display: block }
}
@media (max-width: 56rem) {
  .masthead { padding: 1.25rem 1.25rem 5.5rem }
  .masthead .archipelago { width: 16rem }
  .league-table :is(th, td):is(:nth-child(9), :nth-child(11)) { display: none }
}
@media (max-width: 44rem) {
  .league-table :is(th, td):is(:nth-child(5), :nth-child(6), :nth-child(7)) { display: none }
  .league-table :is(th, td) { padding-inline: .2rem; font-size: .9rem }
  .league-table :is(th, td):nth-child(2) { width: auto; min-width: 0 }
}
.club-link { display: flex; gap: .5rem; align-items: center; color: inherit; font-weight: 500; text-decoration: none }
.club-link:hover { text-decoration: underline }
.position { display: inline-grid; place-items: center; width: 1.7em; height: 1.7em; border-radius: 50% }
.position.leader { background: var(--gold); color: #2b2100; font-weight: 700 }
.form-guide { display: inline-flex; gap: .2rem }
.form-guide abbr { display: grid; place-items: center; width: 1.35rem; height: 1.35rem; border-radius: 50%; background: var(--muted); color: var(--muted-foreground); font-size: .7rem; font-weight: 700; text-decoration: none }
.form-guide .finish-won { background: var(--gold); color: #2b2100 }
.form-guide .finish-drawn { background: #a9d6ee; color: #0b2c42 }
.agenda { border-inline-start: .3rem solid var(--gold) }
.agenda h2 { margin: 0 0 .4rem; font-size: 1.15rem }
.agenda ul { margin: 0; padding: 0; list-style: none }
.agenda li { margin: 0 }
.agenda a { display: flex; gap: 1rem; align-items: center; justify-content: space-between; padding-block: .45rem; font-weight: 500; text-decoration: none }
.agenda a:hover { text-decoration: underline }
.agenda svg { flex: none }
.table-key { flex: 1 1 20rem; max-width: 48rem; font-size: .85rem }
.adjustments { padding: 0; list-style: none; font-size: .85rem }
.how-it-works { display: grid; grid-template-columns: repeat(auto-fit, minmax(13rem, 1fr)); gap: 1.5rem; padding: 0; list-style: none; counter-reset: step; color: var(--muted-foreground) }
.how-it-works li { margin: 0; counter-increment: step }
.how-it-works strong { display: flex; gap: .6rem; align-items: center; margin-bottom: .4rem; color: var(--foreground) }
.how-it-works strong::before { content: counter(step); display: grid; place-items: center; width: 1.7rem; height: 1.7rem; border-radius: 50%; background: var(--primary); color: var(--primary-foreground); font-size: .85rem }
