@import "stet/look";

@palette { color: #1e3a8a }

/* Many learners have some sight, so the type is large and dark, and the focus is hard to miss. */
:root { --font-size: 1.125rem; --spacing: 4.5px; --muted-foreground: light-dark(#41454f, #c6cad4) }
:focus-visible { outline: 3px solid var(--foreground); outline-offset: 2px }
:is(h1, h2):focus { outline: none }
h1, h2, h3, p, li { overflow-wrap: anywhere }

.short-form { max-width: 32rem }
.editor { max-width: none }
.editor > .columns { --gap: 3rem }
.editor .stack { --gap: 1rem }
.page-text { min-height: 14rem }

/* A main column, with help beside it. */
.with-help { --gap: 3rem; --column-width: 22rem }
.with-help > .wide { --gap: 1rem; flex-basis: 34rem }

.offers > li { padding-block: 1rem }
.offers .best { margin-top: 0.5rem }
.neglected { display: grid; gap: 0.4rem; margin: 0; padding: 0.3rem 0; list-style: "" }
.neglected > li { margin: 0 }
.suggestions > li + li { margin-top: 0.4rem }
.centered { justify-content: center }

/* A column of sections, each ruled like one that stands alone. */
.parts { gap: 2rem }
.parts > section { padding-top: 0.85rem; border-top: 2px solid var(--foreground) }

/* A pretend page, drawn to look a little like a real one. */
.outline { margin: 0; padding: 0.5rem; list-style: ""; border: 1px solid var(--border); border-radius: var(--radius); background: var(--card) }
.outline > li { display: flex; flex-wrap: wrap; align-items: center; gap: 0.25rem 0.6rem; margin: 0; padding: 0.3rem 0.6rem; border-radius: var(--radius); color: var(--muted-foreground) }
.outline .spoken { flex: 1 1 10rem }
.outline .label { color: var(--foreground) }
.outline .is-heading:not(:first-child) { margin-top: 0.6rem }
.outline .is-heading .label { font-size: 1.15em; font-weight: 700 }
.outline .is-link .label { color: var(--primary-text) }
.outline .is-field .label { padding: 0.1rem 0.5rem; border: 1px solid var(--input); border-radius: 4px }
.outline .is-target { outline: 2px solid var(--warning) }

.target { display: flex; align-items: center; gap: 0.5rem }
.target > svg { flex: none }

/* There's room for two lines, so that the buttons stay put under a magnifier. */
.speech { display: grid; align-content: space-between; gap: 0.5rem; min-height: 9.5rem; padding: 1.25rem 1.5rem; border: 2px solid #3b5bb5; border-radius: var(--radius); background: #0b1739; color: #fff }
.speech > p { margin: 0 }
.speech .said { color: #ffe066; font-size: clamp(1.35rem, 4vw, 1.9rem); font-weight: 700; line-height: 1.2 }

.pad { display: grid; grid-template-columns: 1fr 1fr; gap: 0.6rem }
.pad > button { justify-content: start; height: auto; min-height: 3.4rem; padding-block: 0.35rem; border: 2px solid var(--primary-text); background: var(--card); font-weight: 600; line-height: 1.15; text-align: start; white-space: normal }
.pad > button:hover { background: var(--accent) }
.pad .keys { margin-inline-start: auto; white-space: nowrap }

.route { display: grid; gap: 0.5rem; margin: 0; padding-inline-start: 2.25em }
.route > li { margin: 0 }
.route > li::marker { color: var(--primary-text); font-weight: 700 }
.advice { display: block; margin-top: 0.3rem; padding: 0.3rem 0.75rem; border-inline-start: 4px solid var(--warning); background: var(--muted) }

.sign-in { width: 100%; max-width: 24rem; margin-inline: auto }
.signed-out { visibility: hidden }
.sign-in-again { width: 26rem; border: 0; background: none; box-shadow: none }
.sign-in-again[open] { display: grid; gap: 1rem }
.sign-in-again > .row { order: -1 }
.sign-in-again::backdrop { background: var(--background) }
