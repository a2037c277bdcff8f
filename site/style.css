@import "stet/look";

@palette { color: #23508c; gray: warm }

:root {
  --font-heading: "Iowan Old Style", Charter, "Bitstream Charter", Georgia, serif;
  --font-size: 15px;
  print-color-adjust: exact;
}

/* These hold what people type, which may be one long word. */
h1, hgroup, blockquote, dd, small, td.wrap { overflow-wrap: anywhere }

h1 { font-size: 1.9rem }
.card h2 { font-size: 1.15rem }
.score { font: 600 2.1rem / 1 var(--font-heading); color: var(--primary-text) }

/* A title, with a figure or a badge across from it. */
.heading { display: flex; justify-content: space-between; align-items: start; gap: 1rem }
.heading > :first-child { min-width: 0 }
.heading > :last-child { flex: none }

/* What someone wrote in a challenge or a ruling. */
blockquote {
  margin: 0;
  padding: 0.6rem 0.8rem;
  border-radius: var(--radius);
  background: var(--muted);
  color: inherit;
  white-space: pre-line;
}

.facts { display: grid; grid-template-columns: auto 1fr; align-items: baseline; gap: 0.4rem 1rem }
.facts dt { color: var(--muted-foreground); font-weight: normal }
.facts dd { margin: 0 }

.stats { margin-block-end: 1rem }
.course-form { width: 100%; max-width: 54rem; margin-inline: auto }
.two-lines { display: grid; justify-items: start }

/* These wrap so that a term's two buttons stay in view on a tablet. */
.terms th { white-space: normal }

.report { display: grid; grid-template-columns: minmax(0, 1fr); align-items: start; gap: 1.25rem }

@media (width > 62rem) {
  .report { grid-template-columns: minmax(0, 1fr) 21rem }
}

/* The top bar has to hold the office's five links, until a phone's layout moves them to the bottom. */
.own-name { max-width: 10rem; overflow: hidden; text-overflow: ellipsis; white-space: nowrap }
@media screen and (48rem < width <= 74rem) { .office .own-name { display: none } }
@media screen and (48rem < width <= 64rem) { .office > header nav svg { display: none } }
@media screen and (48rem < width <= 56rem) { .office .brand span { display: none } }

@media print {
  .screen-only { display: none }
  .card { break-inside: avoid }
}

/* Signing in */
.welcome {
  display: grid;
  grid-template-columns: repeat(auto-fit, minmax(min(20rem, 100%), 1fr));
  align-content: center;
  align-items: center;
  gap: 3rem;
  max-width: 60rem;
  min-height: 100dvh;
  margin-inline: auto;
  padding: 1.5rem;
}

.welcome h1 { font-size: 2.5rem; line-height: 1.1 }
.welcome .lead { font-size: 1.15rem }
.welcome .emblem { width: 3rem; height: 3rem; color: var(--primary-text) }
.sign-in { width: 100%; max-width: 24rem; margin-inline: auto }
.signed-out { visibility: hidden }
.sign-in-again { width: 26rem; border: 0; background: none; box-shadow: none }
.sign-in-again[open] { display: grid; gap: 1rem }
.sign-in-again > .row { order: -1 }
.sign-in-again::backdrop { background: var(--background) }
fieldset[name=code] { display: contents }
