@import "stet/look";

/* Chalkboard green on warm paper, with a touch of school bus. */
@palette { color: #1f6b57; gray: warm }

:root {
  --radius: .75rem;
  --font-size: 1rem;
  --font-heading: ui-rounded, "Nunito", var(--font-sans);
  --bus-yellow: #f6c445;
}

.shell > main.flow { max-width: 68rem }
.brand svg { box-sizing: content-box; padding: .35rem; border-radius: .6rem; background: var(--bus-yellow); color: #2b2200 }

nav a:has(.count) { position: relative }
nav .count { min-width: 1.25rem; border-radius: 1rem; background: var(--bus-yellow); color: #2b2200; font-size: .75rem; font-weight: 700; line-height: 1.25rem; text-align: center }
@media (width < 48rem) { .shell > header .count { position: absolute; inset: .15rem auto auto 58% } }

.cards { display: grid; grid-template-columns: repeat(auto-fill, minmax(min(24rem, 100%), 1fr)); gap: 1rem; align-items: start }
td dialog { text-align: start; white-space: normal }
form.full-width { max-width: none }
.list small { white-space: normal; overflow-wrap: anywhere }
.fields { display: grid; grid-template-columns: repeat(auto-fit, minmax(min(11rem, 100%), 1fr)); gap: 1rem }

.sections { display: flex; flex-wrap: wrap; gap: .25rem; padding: .25rem; border-radius: var(--radius); background: var(--muted) }
.sections a { display: flex; gap: .35rem; align-items: center; padding: .4rem .75rem; border-radius: calc(var(--radius) - .25rem); color: var(--muted-foreground); font-weight: 500; text-decoration: none }
.sections a[aria-current] { background: var(--card); color: var(--foreground); box-shadow: 0 1px 2px #0002 }

@media (width < 30rem) { .sections a { padding-inline: .5rem; font-size: .85rem } }

/* Each kind of day has the same color on every screen. */
.covered { --tone: light-dark(#17663f, #7fdca6) }
.hosting, .offered { --tone: light-dark(#24569e, #9cc3ff) }
.unsolved { --tone: light-dark(#b03a1e, #ffa68c) }
.unanswered { --tone: light-dark(#7a5600, #f6c445) }
.settled { --tone: var(--muted-foreground) }

.covered, .hosting, .offered, .unsolved, .unanswered, .settled {
  --tone-soft: color-mix(in srgb, var(--tone) 11%, var(--card));
}

.pill { padding: .3rem .75rem; border-radius: 1rem; background: var(--tone-soft); color: var(--tone); font-size: .85rem; font-weight: 600; text-decoration: none }
.pill:hover { box-shadow: inset 0 0 0 1px var(--tone) }
.pill.covered, .pill.hosting { background: var(--tone); color: var(--card) }

/* One of a swap's two days */
.leg { display: grid; gap: .3rem; align-content: start; padding: .75rem 1rem; border-radius: var(--radius); background: var(--tone-soft, var(--muted)) }
.leg > small { color: var(--tone, var(--muted-foreground)); font-weight: 600 }
.leg > b { font-size: 1.1rem }

/* A list with a date at the start of each row */
.day-rows { margin: 0; padding: 0; list-style: none }
.day-rows > li { display: flex; flex-wrap: wrap; gap: .75rem 1rem; align-items: center; margin: 0; padding-block: .75rem }
.day-rows > li + li { border-top: 1px solid var(--border) }
.day-rows .about { display: grid; flex: 1 1 10rem; gap: .1rem; min-width: 0; overflow-wrap: anywhere }

/* The one thing to do next */
.callout {
  display: flex;
  flex-wrap: wrap;
  gap: .75rem 1.5rem;
  align-items: center;
  padding: 1rem 1.25rem;
  border-radius: var(--radius);
  background: color-mix(in srgb, var(--bus-yellow) 22%, var(--card));
}

.callout > :first-child { flex: 1 1 18rem; max-width: none; margin: 0 }
.callout .button:not(.primary) { background: var(--bus-yellow); color: #2b2200 }

/* Signing in */
.sign-in { width: 100%; max-width: 24rem; margin-inline: auto }
.signed-out { visibility: hidden }
.sign-in-again { width: 26rem; border: 0; background: none; box-shadow: none }
.sign-in-again[open] { display: grid; gap: 1rem }
.sign-in-again > .row { order: -1 }
.sign-in-again::backdrop { background: var(--background) }
fieldset[name=code] { display: contents }
