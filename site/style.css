@import "stet/look";

/* A gallery's walls: warm and quiet, so that the pictures and the votes bring the color. */
@palette { color: #1f5f6b; gray: warm; buttons: ink }

:root {
  --radius: 4px;
  --font-heading: "Iowan Old Style", "Palatino Linotype", Palatino, Georgia, "Liberation Serif", serif;
}

h1, h2, h3, .brand, .wordmark { font-family: var(--font-heading); font-weight: 500; letter-spacing: 0 }
h1 { font-size: 2.25rem; line-height: 1.15; overflow-wrap: anywhere }
h2 { font-size: 1.5rem }
h3 { font-size: 1.25rem }
.brand { font-size: 1.2rem }
.form-card { max-width: 28rem }

/* Signing in */
.entrance { padding-top: 10vh; text-align: center }
.entrance > hgroup { display: grid; justify-items: center; gap: .5rem; max-width: 24rem; margin-inline: auto }
.entrance > hgroup svg { width: 2.5rem; height: 2.5rem; color: var(--primary-text) }
.entrance .wordmark { font-size: 2.25rem; line-height: 1.1; color: var(--foreground) }
.entrance h1 { font-size: 1.5rem }
.entrance .card { text-align: start }
.sign-in { width: 100%; max-width: 24rem; margin-inline: auto }
.signed-out { visibility: hidden }
.sign-in-again { width: 26rem; border: 0; background: none; box-shadow: none }
.sign-in-again[open] { display: grid; gap: 1rem }
.sign-in-again > .row { order: -1 }
.sign-in-again::backdrop { background: var(--background) }
fieldset[name=code] { display: contents }

/* Forms */
.long-form { max-width: 44rem }
.long-form h2 { margin-top: 1rem }
.pair { display: grid; grid-template-columns: repeat(auto-fit, minmax(min(14rem, 100%), 1fr)); gap: 1rem }
.owner-row { display: grid; grid-template-columns: 1fr 7rem 4rem auto; gap: .5rem; align-items: baseline }
.owner-row input, .person-picker input { width: 100% }
.owner-row > .number { text-align: end }
.owner-row > button { align-self: start }

/* An artwork */
.artwork { display: grid; grid-template-columns: 19rem minmax(0, 1fr); gap: 3rem; align-items: start }
.sections { display: grid; grid-template-columns: minmax(0, 1fr); gap: 2.5rem }
.wall-label h1 { font-style: italic; font-size: 2rem }
.wall-label .byline { font-size: 1.1rem; color: var(--foreground) }
.owner-name { display: inline-flex; align-items: center; gap: .5rem }
.owner-name small { color: var(--muted-foreground) }
.part { display: grid; grid-template-columns: minmax(2rem, 1fr) 3.5rem; gap: .5rem; align-items: center; text-align: end }
.track { height: .5rem; background: var(--secondary) }
.track > span { display: block; height: 100%; background: var(--primary-text) }

@media (max-width: 60rem) {
  .artwork { grid-template-columns: minmax(0, 1fr); gap: 1.5rem }
}

@media (max-width: 40rem) {
  .owner-row { grid-template-columns: 1fr 5rem auto }
  .owner-row > .number { display: none }
}
