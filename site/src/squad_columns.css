.sides { display: grid; grid-template-columns: repeat(auto-fit, minmax(min(15rem, 100%), 1fr)); gap: 1.25rem 3rem; align-items: start; overflow-wrap: anywhere }
h3 { margin: 0 0 .3rem }
.sides p { margin: 0 }
ul { margin: 0; padding: 0; list-style: none }
li { display: flex; gap: 1rem; align-items: baseline; justify-content: space-between; margin: 0; padding-block: .3rem; border-bottom: 1px dashed var(--border) }
.par { flex: none }
