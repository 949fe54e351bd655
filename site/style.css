@import "stet/look";

/* The look is a village paper's: warm newsprint, serif headlines, and the flag's green and red. */
@palette { color: #1c6b47; gray: warm }

:root {
  --font-heading: "Iowan Old Style", Charter, Georgia, "Liberation Serif", serif;
  --font-size: 15px;
  --background: light-dark(#faf7f0, #171613);
  --dragon: light-dark(#b4232a, #f0787c);
}

h1 { font-size: 2.1rem }
h2 { font-size: 1.5rem }
h2, h3, .gap input, [lang=cy]:not(input, small) { font-family: var(--font-heading) }

.shell > header { border-top: 4px solid var(--dragon) }
.brand { font-size: 1.6rem; font-weight: 700 }
.porch { max-width: 30rem; margin-inline: auto; padding-inline: 1rem; padding-top: 10vh }
.masthead { padding-block: 1rem; border-top: 4px solid var(--dragon); border-bottom: 3px double var(--foreground); text-align: center }
.porch .sign-in, .masthead p { max-width: none }
.masthead .name { color: var(--foreground); font-size: 4rem; font-weight: 700; line-height: 1.2 }

/* Layout */
/* A word may be 60 letters long, and an answer more, so text breaks wherever it has to. */
body { overflow-wrap: anywhere }
.shell > header, .types, .heat th, .score { overflow-wrap: normal }
[role=menuitem] { white-space: normal }
.with-aside { display: grid; gap: 2rem; align-items: start; grid-template-columns: minmax(0, 1fr) }
@media (min-width: 60rem) { .with-aside { grid-template-columns: minmax(0, 1fr) 22rem } }
.cards { display: grid; grid-template-columns: repeat(auto-fill, minmax(17rem, 1fr)); gap: 1rem; padding: 0; list-style: none }
.fields { display: grid; grid-template-columns: repeat(auto-fit, minmax(9rem, 1fr)); gap: 1rem }
.form-line { display: grid; grid-template-columns: var(--label-width, 3.5rem) 1fr 1fr 2.4rem; gap: .5rem; align-items: center }
.form-line input { width: 100%; min-width: 0 }
.kinds { column-gap: 1.5rem }
.exceptions { --label-width: 6rem }
.short-form { max-width: 28rem }

/* Welsh words and letter changes */
.welsh { font-size: 1.2rem }
.welsh mark { padding: 0; background: none; color: var(--primary-text); font-weight: 700; text-decoration: underline 2px; text-underline-offset: .2em }
.changes { display: flex; flex-wrap: wrap; gap: .3rem; padding: 0; list-style: none }
.changes li { margin: 0; padding: .1rem .5rem; border-radius: var(--radius); background: var(--muted) }
.changes b { color: var(--primary-text) }
.phrases { max-width: 36rem }
.phrases li { align-items: baseline }
.trigger.card { display: flex; flex-direction: column; gap: .6rem; height: 100%; color: inherit; text-decoration: none }
.trigger.card:hover { border-color: var(--primary) }
.trigger.card > * { margin: 0 }
.trigger h2 { font-size: 1.9rem }
.trigger h2 small { margin-inline-start: .25rem; color: var(--muted-foreground); font: 1rem var(--font-sans) }
.trigger .pattern { font-weight: 600 }
.trigger.card > small { margin-top: auto }

/* Triggers are blue, words and their letters are amber, and types are teal, wherever a cause is shown. */
.of-trigger { --ink: light-dark(#27509b, #a5c1f5); --wash: light-dark(#e7eefb, #1d2940) }
.of-word, .of-letter { --ink: light-dark(#85500a, #f0c27a); --wash: light-dark(#fcf0d8, #382a12) }
.of-both { --ink: light-dark(#713a8f, #d9b3ee); --wash: light-dark(#f3e9f9, #30203a) }
.of-exception, .of-unclear { --ink: var(--foreground); --wash: var(--muted) }
/* This comes last, since a type takes over the headline from any other cause. */
.of-mutation { --ink: light-dark(#0d5f66, #8fd8de); --wash: light-dark(#dff3f4, #143234) }

/* The drill */
.drill.card { display: flex; flex-direction: column; align-items: center; justify-content: center; gap: 1.25rem; min-height: 28rem; padding: 1.75rem clamp(.75rem, 3vw, 2.5rem); text-align: center }
.drill.card > * { margin-block: 0 }
.drill .row { justify-content: center }
.drill button { min-height: 2.75rem }
.drill button.primary { padding-inline: 1.75rem }
.drill form { width: 100% }
/* The look gives only the sum of the top bar's height and a phone's menu's. */
.drill { --bar-height: calc(13 * var(--spacing)); --menu-height: calc(var(--look-bars) - var(--bar-height)) }
/* The button waits at the foot of the window, above a phone's menu, while the phrases scroll behind it. */
.drill.card > .go-on { position: sticky; bottom: var(--menu-height); width: 100%; margin-block: -.5rem; padding-block: .5rem; background: var(--card) }
#drill { scroll-margin-block: var(--bar-height) var(--menu-height) }
#headline { scroll-margin-block: calc(var(--bar-height) + 1.5rem) calc(var(--menu-height) + 4rem) }
.drill.card > .earlier { margin-top: -.9rem }
.verdict { font-size: 3rem }
.run { font-size: 1rem }
.halves { display: flex; align-items: center; gap: .75rem; max-width: 100% }
.half { display: grid; min-width: 7rem; padding: .6rem 1.1rem; border: 2px solid transparent; border-radius: .75rem; background: var(--wash); color: var(--ink) }
.half.swapped { border-color: var(--ink) }
.half small { color: inherit; font-size: .7rem; letter-spacing: .08em; text-transform: uppercase }
.half b { font-size: 1.8rem; line-height: 1.3 }
.gap { display: flex; flex-wrap: wrap; align-items: baseline; justify-content: center; gap: .25rem .75rem; margin-block: .5rem }
.gap > [lang] { font-size: clamp(1.8rem, 5vw, 2.6rem) }
.gap > :not([lang]) { flex-basis: 100% }
.gap input { width: 7em; height: auto; padding: 0 .3em; border-width: 0 0 3px; border-color: var(--primary); border-radius: 0; background: none; box-shadow: none }
.gap input:focus { outline: 0; background: var(--muted) }
.finding { width: 100%; padding: 1rem; border-radius: .75rem; background: var(--wash) }
.finding h2 { color: var(--ink); font-size: clamp(1.2rem, 5.5vmin, 1.7rem) }
.marks { width: 100%; max-width: 34rem; padding: 0; list-style: none; text-align: start }
.marks li { display: flex; align-items: center; gap: .75rem; margin: 0; padding-block: .5rem }
.marks li + li { border-top: 1px solid var(--border) }
.marks li > div { display: grid; flex: 1 }
.marks svg { flex: none; color: var(--primary-text) }
.marks .slip svg { color: var(--dragon) }
.marks small, .marks .given { color: var(--muted-foreground) }
.marks .mistake { color: var(--foreground) }
.marks .given { max-width: 40% }
.drill .marks .welsh { font-size: 1.6rem }

/* Weak spots */
.topic { display: inline-block; min-width: 1.9rem; padding: .1rem .55rem; border-radius: var(--radius); background: var(--wash); color: var(--ink); font: 700 1.05rem/1.4 var(--font-heading); text-align: center; white-space: normal }
.topics { display: flex; flex-wrap: wrap; gap: .3rem }
.spots { display: grid; align-items: start; grid-template-columns: repeat(auto-fill, minmax(15rem, 1fr)); gap: .5rem; padding: 0; list-style: none }
.spots li { display: flex; align-items: center; justify-content: space-between; gap: .5rem; margin: 0; padding: .6rem .75rem; border: 1px solid var(--border); border-radius: var(--radius); background: var(--card) }
.spots li > div { display: grid; justify-items: start; gap: .25rem }
.spots .whole-type { flex-wrap: wrap }
.inside { flex-basis: 100%; align-items: center; margin: 0 }
.inside button { max-width: 100% }
.inside .topic { font-size: .9rem }
.show-all { justify-self: start; align-self: start }
.spots small { color: var(--muted-foreground) }

/* The grid */
.heat :is(th, td) { height: auto; padding: 2px; border: 0; text-align: center }
.heat th { padding-block: .4rem; color: var(--foreground); font: 700 1rem var(--font-heading) }
.heat :is(th, td):first-child { padding-inline: .5rem; font-family: var(--font-heading); font-size: 1.05rem; text-align: start }
/* The triggers stay put while the squares scroll, so they mustn't take the squares' room. */
.heat .of-trigger { display: inline-block; width: max-content; max-width: 33vw; white-space: normal; text-align: start }
.heat :is(th, td):nth-child(2) { padding-inline-end: .6rem }
.heat tr:has(.totals) td { padding-top: .6rem; font-weight: 700 }
.score { display: block; min-width: 2.3rem; padding: .35rem .25rem; border-radius: 4px; font-size: .8rem; font-variant-numeric: tabular-nums }
.score.weak { background: light-dark(#b4232a, #a8323a); color: #fff; font-weight: 700 }
.score.shaky { background: light-dark(#f6cfc4, #5a332c); color: light-dark(#6b2014, #fbdcd3) }
.score.solid { background: light-dark(#dcecdf, #1d3828); color: light-dark(#17502f, #b9e2c6) }
.score.untried { color: var(--muted-foreground) }
button.score { width: 100%; text-align: center; cursor: pointer }
button.score:hover { text-decoration: underline }
button.score[aria-current] { box-shadow: 0 0 0 2px var(--foreground) }
#square-list { max-width: 37rem; padding-bottom: .6rem; scroll-margin-block: var(--look-bars) }
#square-list > * { margin: 0 }
#square-list > .alert { margin-block: .6rem }
#square-list header { display: flex; align-items: start; justify-content: space-between; gap: .75rem }
#square-list h3 { margin: 0; min-width: 0; font-size: 1.25rem }
#square-list .score { display: inline-block; padding-inline: .6rem; font-family: var(--font-sans); vertical-align: middle }
.legend { font-size: .85rem }
.legend .score { padding-inline: .6rem }
h3:has(+ .types) { font-size: 1.25rem }
.types { max-width: 40rem }
.types th { white-space: normal }
.slips { grid-template-columns: repeat(auto-fill, minmax(min(22rem, 100%), 1fr)) }
.slips > li { margin: 0; padding-bottom: .6rem }
.slips > li > * { margin: 0 }
.slips h3 { color: var(--ink); font-size: 1.25rem }

/* Signing in */
.sign-in { width: 100%; max-width: 24rem; margin-inline: auto }
.signed-out { visibility: hidden }
.sign-in-again { width: 26rem; border: 0; background: none; box-shadow: none }
.sign-in-again[open] { display: grid; gap: 1rem }
.sign-in-again > .row { order: -1 }
.sign-in-again::backdrop { background: var(--background) }
