@import "stet/look";

/* Steel blue for the work, and safety amber for whatever needs attention. */
@palette { color: #1f5fa8 }

:root {
  --radius: 6px;
  --caution: light-dark(#d97a06, #f2a93b);
  --track: color-mix(in oklab, var(--foreground) 10%, transparent);
}

#board td { padding-block: .25rem; padding-inline: 0 }
@media screen and (width >= 48rem) {
  /* A long line scrolls under its header. */
  #board { max-height: calc(100dvh - var(--look-bars) - 1rem) }
  #board td + td { padding-inline: .25rem }
}

.nav-count { background: var(--warning-soft); color: var(--warning); font-weight: 600 }

.person { display: inline-flex; align-items: center; gap: .5rem; font-weight: 500; color: inherit; text-decoration: none; max-width: 100%; vertical-align: middle }
.person > :last-child { overflow: hidden; text-overflow: ellipsis }
a.person:hover > :last-child { text-decoration: underline }
footer > .aside { margin-inline-end: auto }
.short-form { max-width: 28rem }
.body-parts { display: grid; grid-template-columns: repeat(3, minmax(0, 1fr)); gap: .75rem }
.body-parts input { width: 100% }

.entrance { display: grid; gap: 1.25rem; width: min(24rem, 100% - 2rem); margin: 12vh auto 2rem }
.entrance h1 { font-size: 1.25rem }
.entrance > hgroup { display: grid; justify-items: center; gap: .25rem; text-align: center }
.entrance > hgroup svg { width: 3rem; height: 3rem; padding: .65rem; border-radius: .75rem; background: var(--primary); color: var(--primary-foreground) }
.entrance .name { font-size: 1.6rem; font-weight: 700; color: var(--foreground) }

.sign-in { width: 100%; max-width: 24rem; margin-inline: auto }
.signed-out { visibility: hidden }
.sign-in-again { width: 26rem; border: 0; background: none; box-shadow: none }
.sign-in-again[open] { display: grid; gap: 1rem }
.sign-in-again > .row { order: -1 }
.sign-in-again::backdrop { background: var(--background) }

@media (width < 48rem) {
  nav a:has(.nav-count) { position: relative }
  .nav-count { position: absolute; top: 0; inset-inline-start: 58% }
}
