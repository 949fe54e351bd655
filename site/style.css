@import "stet/look";

/* The look is a village paper's: warm newsprint, serif headlines, and the flag's green and red. */
@palette { color: #1c6b47; gray: warm }

:root {
  --font-heading: "Iowan Old Style", Charter, Georgia, "Liberation Serif", serif;
  --font-size: 15px;
  --background: light-dark(#faf7f0, #171613);
  --dragon: light-dark(#b4232a, #f0787c);
}

h1 { font-size: 2.1rem }
h2 { font-size: 1.4rem }
[lang=cy] { font-family: var(--font-heading) }

.shell > header { border-top: 4px solid var(--dragon) }
.brand { font-size: 1.6rem; font-weight: 700 }
.porch { padding-top: 10vh }
.masthead { padding-block: 1rem; border-top: 4px solid var(--dragon); border-bottom: 3px double var(--foreground); text-align: center }
.masthead .name { color: var(--foreground); font-size: 4rem; font-weight: 700; line-height: 1.2 }
.welsh { font-size: 1.15rem }
.fields { display: grid; grid-template-columns: repeat(auto-fit, minmax(9rem, 1fr)); gap: 1rem }
.short-form { max-width: 28rem }

.sign-in { width: 100%; max-width: 24rem; margin-inline: auto }
.signed-out { visibility: hidden }
.sign-in-again { width: 26rem; border: 0; background: none; box-shadow: none }
.sign-in-again[open] { display: grid; gap: 1rem }
.sign-in-again > .row { order: -1 }
.sign-in-again::backdrop { background: var(--background) }
fieldset[name=code] { display: contents }
