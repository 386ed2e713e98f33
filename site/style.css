@import "stet/look";

/* A lagoon's blue, on the grays of sand. A screen's own styles are in the .css file beside it. */
@palette { color: #0b7285; gray: warm }

:root {
  --font-heading: "Charis SIL", "Iowan Old Style", "Noto Serif", Cambria, "DejaVu Serif", serif;
  --font-size: 15px;
  --radius: 10px;
}

/* A word in one of the languages. */
.word { font-family: var(--font-heading); font-size: 1.15em; overflow-wrap: anywhere }

/* A heading may have a language's name, which can be one long word. */
h1 { overflow-wrap: anywhere }

.detail { display: block; color: var(--muted-foreground); font-weight: normal }
.row-buttons { display: flex; align-items: center; justify-content: end; gap: 0.25rem }
.cards { display: grid; gap: 1rem; grid-template-columns: repeat(auto-fill, minmax(min(100%, 19rem), 1fr)) }
.cards > * { align-content: start; overflow-wrap: anywhere }
.breadcrumb { color: var(--muted-foreground); overflow-wrap: anywhere }
.breadcrumb + * { margin-top: 0.5rem }
textarea.lines { min-height: 9rem; max-height: 40dvh }

/* The top bar is one row, with room for two lines of its title. A long name is cut short before the title wraps. */

.shell > header .brand { line-height: 1.15; text-wrap: balance }
.account-links { flex-wrap: nowrap; justify-content: end }
.account-links a { display: flex; align-items: center; gap: 0.5rem; min-width: 0; color: inherit; text-decoration: none }
.account-links .wide-only { overflow: hidden; text-overflow: ellipsis; white-space: nowrap }

@media (width > 48rem) {
  .shell > header nav, .account-links button { flex: none }
  .account-links { flex: 1 0 7rem; min-width: 0 }
}

/* Six links don't fit here with their icons beside them, so the icons go on top, as on a phone. */
@media (48rem < width < 72rem) {
  .shell > header nav a { flex-direction: column; gap: 0; height: auto; padding: 0.25rem 0.375rem; font-size: 0.75rem }
}

/* The table of pairs. Its cells are drawn by extra/data_table, so a sheet beside matrix.stet wouldn't reach them. */

.matrix { max-height: 80dvh; margin-inline: 0; padding-inline: 0 } /* Scores would scroll into any padding, beside the names. */
.matrix :is(th, td):not(:first-child) { padding: 2px; text-align: center }
.matrix :is(th, td:first-child) { white-space: normal; overflow-wrap: anywhere }
.matrix th { vertical-align: bottom }
.matrix th > * { display: block; padding-block: 0.375rem }
.matrix th:not(:first-child) > * { padding-inline: 0.25rem }
.matrix tbody :is(th, td) { border: 0 }
.tile {
  display: grid;
  place-content: center;
  min-width: 6rem;
  height: 3.5rem;
  border-radius: 6px;
  background: color-mix(in oklab, var(--primary) calc(var(--share) * var(--share) * 0.0055%), var(--muted));
  color: var(--foreground);
  text-decoration: none;
}
.tile small { color: inherit }
.tile:hover { outline: 2px solid var(--primary); outline-offset: -2px }

/* Signing in */

.welcome {
  display: grid;
  grid-template-columns: repeat(auto-fit, minmax(min(100%, 22rem), 1fr));
  align-items: center;
  gap: 3rem;
  min-height: 100dvh;
  padding: 2rem max(1.25rem, 50vw - 31rem);
  background: linear-gradient(var(--background) 30%, color-mix(in oklab, var(--primary) 22%, var(--background)));
}
.welcome > :first-child { --gap: 1.5rem }
.welcome .brand { display: flex; align-items: center; gap: 0.5rem; color: var(--primary-text); font-weight: 600; text-decoration: none }
.welcome .headline { font: 2.25rem / 1.15 var(--font-heading) }
.introduction { white-space: pre-line; overflow-wrap: anywhere }
.sky { display: flex; flex-wrap: wrap; gap: 0.75rem 1.5rem }
.sky dt { color: var(--primary-text); font-size: 1.6rem }
.sky dd { margin: 0; color: var(--muted-foreground) }
.sign-in { width: 100%; max-width: 24rem; margin-inline: auto }
.signed-out { visibility: hidden }
.sign-in-again { width: 26rem; border: 0; background: none; box-shadow: none }
.sign-in-again[open] { display: grid; gap: 1rem }
.sign-in-again > .row { order: -1 }
.sign-in-again::backdrop { background: var(--background) }
fieldset[name=code] { display: contents }
