@import "stet/look";

/* The look is a village paper's: warm newsprint, serif headlines, and the flag's green and red. */
@palette { color: #1c6b47; gray: warm }

:root {
  --font-heading: "Iowan Old Style", Charter, Georgia, "Liberation Serif", serif;
  --font-size: 15px;
  --background: light-dark(#faf7f0, #171613);
  --dragon: light-dark(#b4232a, #f0787c);
}

h1 { font-size: 2.1rem }
h2 { font-size: 1.4rem }
[lang=cy] { font-family: var(--font-heading) }

.shell > header { border-top: 4px solid var(--dragon) }
.brand { font-size: 1.6rem; font-weight: 700 }
.porch { padding-top: 10vh }
.masthead { padding-block: 1rem; border-top: 4px solid var(--dragon); border-bottom: 3px double var(--foreground); text-align: center }
.masthead .name { color: var(--foreground); font-size: 4rem; font-weight: 700; line-height: 1.2 }

/* Layout */
.with-aside { display: grid; gap: 2rem; align-items: start; grid-template-columns: minmax(0, 1fr) }
@media (min-width: 60rem) { .with-aside { grid-template-columns: minmax(0, 1fr) 22rem } }
.cards { display: grid; grid-template-columns: repeat(auto-fill, minmax(17rem, 1fr)); gap: 1rem; padding: 0; list-style: none }
.fields { display: grid; grid-template-columns: repeat(auto-fit, minmax(9rem, 1fr)); gap: 1rem }
.form-line { display: grid; grid-template-columns: var(--label-width, 3.5rem) 1fr 1fr 2.4rem; gap: .5rem; align-items: center }
.form-line input { width: 100%; min-width: 0 }
.exceptions { --label-width: 6rem }
.short-form { max-width: 28rem }

/* Welsh words and letter changes */
.welsh { font-size: 1.2rem }
.welsh mark { padding: 0; background: none; color: var(--dragon); font-weight: 700 }
.changes { display: flex; flex-wrap: wrap; gap: .3rem; padding: 0; list-style: none }
.changes li { margin: 0; padding: .1rem .5rem; border-radius: var(--radius); background: var(--muted); white-space: nowrap }
.changes b { color: var(--dragon) }
.trigger.card { display: flex; flex-direction: column; gap: .6rem; height: 100%; color: inherit; text-decoration: none }
.trigger.card:hover { border-color: var(--primary) }
.trigger h2 { font-size: 1.9rem }
.trigger h2 small { color: var(--muted-foreground); font: 1rem var(--font-sans) }
.trigger .pattern { color: var(--primary-text); font-weight: 600 }
.trigger.card > small { margin-top: auto }

/* Signing in */
.sign-in { width: 100%; max-width: 24rem; margin-inline: auto }
.signed-out { visibility: hidden }
.sign-in-again { width: 26rem; border: 0; background: none; box-shadow: none }
.sign-in-again[open] { display: grid; gap: 1rem }
.sign-in-again > .row { order: -1 }
.sign-in-again::backdrop { background: var(--background) }
fieldset[name=code] { display: contents }
