ul { display: grid; gap: .5rem; margin: 0; padding: 0; list-style: none }
ul:empty { display: none }
li { margin: 0 }
.choices li { display: grid; gap: .4rem; padding: .6rem .75rem; border: 1px solid var(--border); border-radius: var(--radius) }
.choices .suggested { border-color: var(--ring) }
.unavailable li { display: flex; flex-wrap: wrap; justify-content: space-between; column-gap: 1rem }
.choices .row { flex-wrap: nowrap }
.choices .person { min-width: 0 }
