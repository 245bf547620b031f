@import "stet/look";

@palette { color: #1e3a8a }

/* Many learners have some sight, so the type is large and the focus is hard to miss. */
:root { --font-size: 1.125rem; --spacing: 4.5px }
:focus-visible { outline: 3px solid var(--foreground); outline-offset: 2px }
:is(h1, h2):focus { outline: none }
h1, h2, h3, p, li { overflow-wrap: anywhere }

.short-form { max-width: 32rem }

.sign-in { width: 100%; max-width: 24rem; margin-inline: auto }
.signed-out { visibility: hidden }
.sign-in-again { width: 26rem; border: 0; background: none; box-shadow: none }
.sign-in-again[open] { display: grid; gap: 1rem }
.sign-in-again > .row { order: -1 }
.sign-in-again::backdrop { background: var(--background) }
fieldset[name=code] { display: contents }
