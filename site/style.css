@import "stet/look";

/* A gallery's walls: warm and quiet, so that the pictures and the votes bring the color. */
@palette { color: #1f5f6b; gray: warm; buttons: ink }

:root {
  --radius: 4px;
  --font-heading: "Iowan Old Style", "Palatino Linotype", Palatino, Georgia, "Liberation Serif", serif;
}

h1, h2, h3, .brand, .wordmark { font-family: var(--font-heading); font-weight: 500; letter-spacing: 0 }
h1 { font-size: 2.25rem; line-height: 1.15; overflow-wrap: anywhere }
h2 { font-size: 1.5rem }
h3 { font-size: 1.25rem }
.brand { font-size: 1.2rem }
.form-card { max-width: 28rem }

/* Signing in */
.entrance { padding-top: 10vh; text-align: center }
.entrance > hgroup { display: grid; justify-items: center; gap: .5rem; max-width: 24rem; margin-inline: auto }
.entrance > hgroup svg { width: 2.5rem; height: 2.5rem; color: var(--primary-text) }
.entrance .wordmark { font-size: 2.25rem; line-height: 1.1; color: var(--foreground) }
.entrance h1 { font-size: 1.5rem }
.entrance .card { text-align: start }
.sign-in { width: 100%; max-width: 24rem; margin-inline: auto }
.signed-out { visibility: hidden }
.sign-in-again { width: 26rem; border: 0; background: none; box-shadow: none }
.sign-in-again[open] { display: grid; gap: 1rem }
.sign-in-again > .row { order: -1 }
.sign-in-again::backdrop { background: var(--background) }
fieldset[name=code] { display: contents }
