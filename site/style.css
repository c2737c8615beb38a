@import "stet/look";

/* The build works out the page's colors from this one. A file of views keeps its own styles beside it. */
@palette { color: #5b45c9; gray: warm }

:root {
  --radius: 10px;
  --font-heading: "Iowan Old Style", Charter, Georgia, "Liberation Serif", serif;

  /* These three colors mean the same thing on every screen. */
  --share: light-dark(#0d8a7a, #3cc9b4);
  --grab: light-dark(#d9480f, #ff8a57);
  --misheard: light-dark(#f5c400, #ffd633);
  --share-soft: color-mix(in oklab, var(--share) 14%, var(--card));
  --grab-soft: color-mix(in oklab, var(--grab) 14%, var(--card));
  --misheard-soft: color-mix(in oklab, var(--misheard) 26%, var(--card));
}

h1 { font-size: 2rem; overflow-wrap: anywhere }
h2 { font-size: 1.45rem }
h2, h3 { font-family: var(--font-heading) }
h3 { font-size: 1.25rem; overflow-wrap: anywhere }

.brand { display: inline-flex; align-items: center; gap: 0.5rem; color: inherit; font-weight: 700; text-decoration: none; font-family: var(--font-heading); font-size: 1.2rem; white-space: nowrap }
.brand-mark { display: inline-flex; gap: 0.1em; font-size: 0.95rem }
.account-link { display: inline-flex; align-items: center; gap: 0.5rem; color: inherit; text-decoration: none }
.account-link > .wide-only { max-width: 10rem; overflow: hidden; text-overflow: ellipsis; white-space: nowrap }

.token { display: inline-block; flex: none; width: 1em; height: 1em; vertical-align: -0.12em; print-color-adjust: exact }
.token.share { background: var(--share); border-radius: 50%; scale: 0.9 }
.token.grab { background: var(--grab); border-radius: 15%; rotate: 45deg; scale: 0.78 }

/* A high-contrast theme takes backgrounds away, but draws borders. A share is hollow and a grab solid. */
@media (forced-colors: active) {
  .token.share { border: 2px solid; background: none }
  .token.grab { border: 0.5em solid; background: CanvasText }
}

.move-label { white-space: nowrap }
.move-label > .token { margin-inline-end: 0.35em }

.cards { display: grid; grid-template-columns: repeat(auto-fill, minmax(min(var(--card-width, 16rem), 100%), 1fr)); gap: 1rem; padding: 0; list-style: none }
.cards:empty { display: none }
.cards > li { position: relative; display: flex; flex-direction: column; gap: 0.4rem; margin: 0 }
.cards > li > * { margin-block: 0 }
.cards > li:has(.card-link:hover) { border-color: var(--primary) }
.card-link { color: inherit; text-decoration: none }
.card-link::after { content: ""; position: absolute; inset: 0 }

.halves { display: grid; grid-template-columns: repeat(auto-fit, minmax(min(22rem, 100%), 1fr)); gap: 1rem; align-items: start }
.halves > * { min-width: 0 }

.key { display: flex; flex-wrap: wrap; justify-content: center; gap: 0.35rem 1rem; margin: 0; padding: 0; list-style: none; font-size: 0.8rem }
.key > li { display: flex; align-items: center; gap: 0.4rem; margin: 0 }

.narrow > form { max-width: none }
.field { display: grid; gap: 0.25rem; align-content: start }

.sign-in { width: 100%; max-width: 24rem; margin-inline: auto }
.sign-in button { width: 100% }
.signed-out { visibility: hidden }
.sign-in-again { width: 26rem; border: 0; background: none; box-shadow: none }
.sign-in-again[open] { display: grid; gap: 1rem }
.sign-in-again > .row { order: -1 }
.sign-in-again::backdrop { background: var(--background) }
fieldset[name=code] { display: contents }
fieldset[name=name] { display: grid; gap: 0.25rem; margin: 0; padding: 0; border: 0 }
