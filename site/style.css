@import "stet/look";

@palette { color: #7a3e9d; gray: warm }

:root {
  --radius: 12px;
  --font-size: 15px;
  --font-heading: "Iowan Old Style", Charter, Georgia, serif;
}

h1, h2, h3 { overflow-wrap: anywhere }
.flow > section { border-top: 0; padding-top: 0 }
.brand { display: flex; align-items: center; gap: .5rem; color: var(--foreground); font: 700 1.1rem var(--font-heading); text-decoration: none }
.brand svg { box-sizing: border-box; width: 1.9rem; height: 1.9rem; padding: .4rem; border-radius: .55rem; background: var(--primary); color: var(--primary-foreground) }
.count { display: inline-block; min-width: 1.5em; padding-inline: .35em; border-radius: 1em; background: var(--primary); color: var(--primary-foreground); font-size: .8em; font-weight: 700; line-height: 1.5; text-align: center }
.own-name { max-width: 12rem; overflow: hidden; text-overflow: ellipsis }

.sign-in { width: 100%; max-width: 24rem; margin-inline: auto }
.sign-in button { width: 100%; min-height: 2.5rem }
.signed-out { visibility: hidden }
.sign-in-again { width: 26rem; border: 0; background: none; box-shadow: none }
.sign-in-again[open] { display: grid; gap: 1rem }
.sign-in-again > .row { order: -1 }
.sign-in-again::backdrop { background: var(--background) }
fieldset[name=code] { display: contents }

/* A grid of cards. A card's `card-link` covers all of it, and its `card-foot` stays at the bottom. */
.cards { display: grid; grid-template-columns: repeat(auto-fill, minmax(min(20rem, 100%), 1fr)); gap: 1rem; padding: 0; list-style: none }
.cards > li { position: relative; display: flex; flex-direction: column; align-items: stretch; margin: 0; overflow-wrap: anywhere }
.cards > li:has(.card-link:hover) { border-color: var(--primary) }
.card-link { color: inherit; font-weight: 600; text-decoration: none }
.card-link::after { content: ""; position: absolute; inset: 0 }
.card-foot { margin-top: auto }

/* One color stands for the student who's looking, one for the other, and one for the pair. */
.mine { --side: var(--primary-text) }
.theirs { --side: #d9822b }
:root { --both: #1f9480 }

/* An avatar, a name, and then anything else, such as a score. */
.person { display: flex; align-items: center; gap: .75rem }
.person > :nth-child(2) { flex: 1; display: grid; justify-items: start; gap: .15rem; min-width: 0; overflow-wrap: anywhere }
.person > .avatar { flex: none; width: 2.75rem; height: 2.75rem; font-size: 1rem }
.person :is(h1, h2) { margin: 0 }
.person .card-link { font-size: 1.1rem }

/* The card at the top of a match's screen, or a roommate's. */
.profile { display: flex; flex-wrap: wrap; align-items: center; gap: 1.25rem 2rem; padding: 1.5rem; overflow-wrap: anywhere }
.profile > .stack { flex: 2 1 20rem; --gap: .75rem }
