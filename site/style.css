@import "stet/look";

/* A gallery's walls: warm and quiet, so that the pictures and the votes bring the color. */
@palette { color: #1f5f6b; gray: warm; buttons: ink }

:root {
  --radius: 4px;
  --font-size: 15px;
  --font-heading: "Iowan Old Style", "Palatino Linotype", Palatino, Georgia, "Liberation Serif", serif;
}

h1, h2, h3, .brand, .wordmark { font-family: var(--font-heading); font-weight: 500; letter-spacing: 0 }
h1 { font-size: 2.25rem; line-height: 1.15; overflow-wrap: anywhere }
h2 { font-size: 1.5rem }
h3 { font-size: 1.25rem }
.brand { font-size: 1.2rem }
.dead-end { display: grid; justify-items: center; gap: 1rem; padding: 15vh 1rem; text-align: center }
.form-card { max-width: 28rem }

/* Signing in */
.entrance { padding-top: 10vh; text-align: center }
.entrance > hgroup { display: grid; justify-items: center; gap: .5rem; max-width: 24rem; margin-inline: auto }
.entrance > hgroup svg { width: 2.5rem; height: 2.5rem; color: var(--primary-text) }
.entrance .wordmark { font-size: 2.25rem; line-height: 1.1; color: var(--foreground) }
.entrance h1 { font-size: 1.5rem }
.entrance .card { width: 100%; max-width: 24rem; margin-inline: auto; text-align: start }
.sign-in { width: 100%; max-width: 24rem; margin-inline: auto }
.signed-out { visibility: hidden }
.sign-in-again { width: 26rem; border: 0; background: none; box-shadow: none }
.sign-in-again[open] { display: grid; gap: 1rem }
.sign-in-again > .row { order: -1 }
.sign-in-again::backdrop { background: var(--background) }
fieldset[name=code] { display: contents }

/* Forms */
.long-form { max-width: 44rem }
.form-dialog { width: 36rem }
dialog h2 { overflow-wrap: anywhere }
.long-form h2 { margin-top: 1rem }
.captioned { display: grid; gap: .375rem; font-weight: 500 }
.pair { display: grid; grid-template-columns: repeat(auto-fit, minmax(min(15rem, 100%), 1fr)); gap: 1rem }
.owner-row { display: grid; grid-template-columns: 1fr 7rem 4rem auto; gap: .5rem; align-items: baseline }
.owner-row input, .person-picker input { width: 100% }
.owner-row > .number { text-align: end }
.owner-row > button { align-self: start }

/* The collection. A title's link covers its whole card. */
:is(.tasks, .balances, .exits) i { font: italic 1.15rem var(--font-heading) }
.wall { display: grid; grid-template-columns: repeat(auto-fill, minmax(min(16rem, 100%), 1fr)); gap: 2.5rem 2rem; margin-top: 2rem; padding: 0; list-style: none }
.wall li { position: relative; display: grid; grid-template-columns: minmax(0, 1fr); align-content: start; gap: .2rem; margin: 0; overflow-wrap: anywhere }
.wall li > * { margin: 0 }
.wall h3 a { color: inherit; font-style: italic; text-decoration: none }
.wall h3 a::after { content: ""; position: absolute; inset: 0 }
.wall li:hover h3 a { text-decoration: underline }
.wall li > .badge { justify-self: start; margin-top: .3rem }

/* Pictures */
.hung { position: relative; width: 100%; aspect-ratio: 5 / 4; background: var(--secondary) }
.hung > * { position: absolute; inset: 0; margin: auto }
.hung > img { max-width: 80%; max-height: 78%; box-shadow: 0 1px 2px rgb(0 0 0 / .35), 0 8px 18px rgb(0 0 0 / .2) }
.bare-frame { display: grid; place-content: center; justify-items: center; gap: .25rem; width: 60%; height: 60%; border: 1px dashed var(--input); color: var(--muted-foreground) }
.wall li > .hung { margin-bottom: .6rem }
.enlarge { display: block; width: 100%; padding: 0; cursor: zoom-in }
.close-up { width: 92vw; max-width: 70rem; height: 90dvh }
.close-up[open] { display: grid; grid-template-rows: auto minmax(0, 1fr); gap: 1rem }
.close-up > div { position: relative }

/* An artwork */
.artwork { display: grid; grid-template-columns: 18rem minmax(0, 1fr); gap: 3rem; align-items: start }
.sections { display: grid; grid-template-columns: minmax(0, 1fr); gap: 2.5rem }
.wall-label h1 { font-style: italic; font-size: 2rem }
.wall-label .byline { font-size: 1.1rem; color: var(--foreground) }
.owner-name { display: inline-flex; align-items: center; gap: .5rem }
.owner-name > :first-child { flex: none }
.address { display: block; color: var(--muted-foreground); font-weight: 400; overflow-wrap: anywhere }

/* No name or amount is ever cut short. */
:is(.owners, .stakes, .amounts) table { table-layout: auto }
:is(.owners, .stakes, .amounts) tbody :is(td, th) { max-width: none; overflow: visible; white-space: normal }
.owners .part { min-width: min(14rem, 30vw) }

@media (min-width: 48rem) {
  :is(.owners, .stakes, .amounts, .people) tbody :is(td, th) { padding-block: .5rem }
}
.part { display: grid; grid-template-columns: minmax(2rem, 1fr) 3.5rem; gap: .5rem; align-items: center; text-align: end }
.track { height: .5rem; background: var(--secondary) }
.track > span { display: block; height: 100%; background: var(--primary-text) }

/* An offer. Selling is ochre and keeping is teal, wherever they appear. */
.sell, .sold { --tone: light-dark(#a4560f, #e3a055); --tone-soft: light-dark(#fbeedd, #3a2a16) }
.keep, .bought_out { --tone: light-dark(#1f5f6b, #74bcc8); --tone-soft: light-dark(#e0f0f2, #17343a) }
.badge:is(.sell, .sold, .keep, .bought_out) { background: var(--tone-soft); color: var(--tone) }

.offer { display: grid; grid-template-columns: minmax(0, 1fr); gap: 1.5rem }
.offer-heading { display: flex; flex-wrap: wrap; justify-content: space-between; gap: .5rem 2rem; align-items: start }
.offer-heading > hgroup { flex: 1 1 16rem; overflow-wrap: anywhere }
.price { display: grid; justify-items: end }
.price strong { font: 500 2.25rem/1.1 var(--font-heading); font-variant-numeric: lining-nums }
.price span { color: var(--muted-foreground) }
.remarks { border-inline-start: 2px solid var(--border); padding-inline-start: 1rem; white-space: pre-line; overflow-wrap: anywhere }

.steps { display: grid; grid-template-columns: repeat(4, 1fr); gap: .5rem; margin: 0; padding: 0; list-style: none }
.steps li { display: grid; align-content: start; margin: 0; padding-top: .5rem; border-top: 3px solid var(--border); color: var(--muted-foreground) }
.steps li:has(~ [aria-current]) { border-color: var(--input) }
.steps li[aria-current] { border-color: var(--foreground); color: var(--foreground) }
.steps span { font-size: .875rem }

.count, .count figure { display: grid; grid-template-columns: minmax(0, 1fr); gap: .6rem; margin: 0 }
.headline { font-size: 1.1rem; max-width: none }
.bar { position: relative; display: flex; height: 2.5rem }
.segment {
  display: flex; flex-basis: 0; align-items: center; justify-content: center; min-width: 0;
  container-type: inline-size; transition: flex-grow .3s;
  background: var(--tone); color: var(--background); box-shadow: inset -1px 0 var(--background);
  font-size: .8125rem;
}
.segment span { overflow: hidden; padding-inline: .4rem; text-overflow: ellipsis; white-space: nowrap }
@container (max-width: 3.5rem) { .segment span { display: none } }
:is(.segment, .swatch).open {
  background: repeating-linear-gradient(135deg, var(--secondary) 0 5px, var(--accent) 5px 10px);
  color: var(--foreground);
}
.halved { margin-top: 1rem }
.halved::before, .halved::after { position: absolute; left: 50%; translate: -50%; z-index: 1 }
.halved::before { content: "half"; top: -1.4rem; font-size: .75rem; color: var(--muted-foreground) }
.halved::after { content: ""; inset-block: -.3rem; width: 2px; background: linear-gradient(var(--foreground) 30%, transparent 0 70%, var(--foreground) 0) }
.key { display: flex; flex-wrap: wrap; justify-content: space-between; gap: .25rem 1rem; font-size: .875rem; color: var(--foreground) }
.swatch { display: inline-block; width: .7rem; height: .7rem; margin-inline-end: .4rem; background: var(--tone) }
.swatch.open { outline: 1px solid var(--input); outline-offset: -1px }

.move { background: var(--card); box-shadow: 0 2px 12px rgb(0 0 0 / .06) }
.choice { display: grid; align-content: start; justify-content: stretch; gap: .25rem; padding: 1rem; border: 1px solid var(--input); background: var(--card); text-align: start; white-space: normal }
.choice strong { font: 500 1.35rem var(--font-heading); color: var(--tone) }
.choice:hover { border-color: var(--tone) }
.choice[aria-pressed=true] { border-color: var(--tone); background: var(--tone-soft); box-shadow: inset 0 0 0 1px var(--tone) }
.choice[aria-pressed=true] strong::after { content: " ✓" }
.pledge-row { align-items: start }
.pledge-row > div:first-child { flex: 1 1 11rem }
.pledge-row > button { margin-top: 1.65rem }
.move output { font-weight: 500 }
.move output:empty { display: none }
.move > footer { padding-top: .75rem; border-top: 1px solid var(--border) }
.move > footer > p { flex: 1 1 16rem; max-width: none }

/* Payments */
.payment-history:empty { display: none }
.payment-history li { column-gap: 1rem }
.payment-history small { white-space: normal }

/* Outcomes and history */
.verdict { border-inline-start: 4px solid var(--tone, var(--input)) }
.effect { font-size: 1.1rem }
.statement { width: 100%; max-width: 52rem; margin-inline: auto }
.timeline time { flex: 0 0 7rem }
.timeline li > div { overflow-wrap: anywhere }

/* On a narrow screen the picture sits beside its label, so that the offer stays in view. */
@media (max-width: 68rem) {
  .artwork { grid-template-columns: minmax(0, 1fr); gap: 2rem }
  .artwork > aside { display: grid; grid-template-columns: min(32%, 14rem) minmax(0, 1fr); gap: 1rem; align-items: center }
  .artwork > aside > :nth-child(n + 3) { grid-column: 1 / -1 }
}

@media (max-width: 40rem) {
  .wall-label h1 { font-size: 1.5rem }
  .artwork .bare-frame small, .owner-row > .number { display: none }
  .owner-row { grid-template-columns: 1fr 5rem auto }
  .price { justify-items: start }
  .steps { grid-template-columns: 1fr 1fr }
  .pledge-row > div:first-child { flex-basis: 100% }
  .pledge-row > button { flex-grow: 1; margin-top: 0 }
}

@media print {
  .screen-only { display: none }
  .debts button { visibility: hidden }
  .bar, .swatch { print-color-adjust: exact }
}
