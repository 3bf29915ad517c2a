@import "stet/look";

/* Blue is for what to do next, which leaves green, amber and red to say how fresh a check is. */
@palette { color: #2457c5; gray: cool }

.person { display: inline-flex; align-items: center; gap: .5rem; color: inherit; text-decoration: none }

/* Signing in */
.sign-in .logo { width: 2.5rem; height: 2.5rem; color: var(--primary-text) }
.sign-in { width: 100%; max-width: 24rem; margin-inline: auto }
.signed-out { visibility: hidden }
.sign-in-again { width: 26rem; border: 0; background: none; box-shadow: none }
.sign-in-again[open] { display: grid; gap: 1rem }
.sign-in-again > .row { order: -1 }
.sign-in-again::backdrop { background: var(--background) }
fieldset[name=code] { display: contents }
