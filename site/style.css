@import "stet/look";

/* The blue of an editor's pencil, on warm paper. */
@palette { color: #27518f; gray: warm }

:root {
  --font-heading: "Iowan Old Style", Charter, "Bitstream Charter", "Palatino Linotype", Georgia, serif;
  --radius: 8px;
  --worked: var(--primary-text);
  --planned: color-mix(in oklab, var(--primary-text) 38%, var(--card));
  --freelance: #d9a13b;
  --short: light-dark(#c0392b, #f0786a);
}

/* A title may have no spaces, and any message may quote one. Labels and figures stay whole. */
body { overflow-wrap: anywhere }
table, label, .stats, .month { overflow-wrap: normal }
.record label { overflow-wrap: anywhere }
.titles [role=option] { max-width: min(24rem, 80vw); white-space: normal }

.brand { font-family: var(--font-heading); font-size: 1.15rem }
.short-form { max-width: 26rem }
.refusal { max-width: 36rem; margin: 15dvh auto; padding-inline: 1rem }
.picker { display: grid; gap: .375rem }
.alert { max-width: none }
.alert button { background: var(--card) }
.roomy { gap: 1.5rem }
.pair { display: grid; grid-template-columns: repeat(2, minmax(0, 1fr)); gap: 1rem }
.pager { --gap: .25rem; flex-wrap: nowrap }
.week-fields { display: grid; grid-template-columns: repeat(7, minmax(0, 1fr)); gap: .375rem; text-align: center }
.week-fields input { text-align: center; padding-inline: 0 }
.week-fields > div { display: contents }
.week-fields .field-error { grid-column: 1 / -1; order: 1; text-align: start }

.with-sidebar, .halves { display: grid; grid-template-columns: minmax(0, 1fr); gap: 2rem; align-items: start }
@media (width >= 60rem) {
  .with-sidebar { grid-template-columns: 23rem minmax(0, 1fr) }
  .halves { grid-template-columns: repeat(2, minmax(0, 1fr)); gap: 3rem }
}
@media (width < 40rem) {
  .stats { grid-template-columns: repeat(3, minmax(0, 1fr)) }
  .stats dd { font-size: 1.35rem }
}

/* A bar of hours, in segments. */
.bar { display: flex; height: .375rem; overflow: hidden; border-radius: 1rem; background: var(--border) }
.bar-and-figure { display: inline-grid; grid-template-columns: 6rem minmax(2.75rem, auto); gap: .5rem; align-items: center }
.swatch { display: inline-block; width: .6rem; height: .6rem; margin-inline-end: .4rem; border-radius: 2px }
.worked { background: var(--worked) }
.planned { background: var(--planned) }
.freelance { background: var(--freelance) }
.short { background: var(--short) }

/* A book's title, after its spine. */
.book-title { display: flex; align-items: center; gap: .5em; font-weight: 600; overflow-wrap: anywhere }
h1.book-title { margin-block-end: .4rem }
.spine { flex: none; width: .36em; height: 1.2em; border-radius: 2px; background: oklch(.62 .12 var(--hue)) }

/* The blocks of an editor's day. */
.task {
  display: flex;
  gap: .4em;
  border-inline-start: 3px solid oklch(.62 .12 var(--hue));
  border-radius: 5px;
  background: light-dark(oklch(.94 .035 var(--hue)), oklch(.32 .045 var(--hue)));
  color: var(--foreground);
  text-decoration: none;
  white-space: nowrap;
}
.task:hover .name { text-decoration: underline }
.task .name { white-space: normal; overflow-wrap: anywhere }
.blocks .task .name { display: -webkit-box; -webkit-box-orient: vertical; -webkit-line-clamp: 2; overflow: hidden }
.task.ended { background: var(--muted); color: var(--muted-foreground) }
.free { border-radius: 5px; outline: 1px dashed var(--input); outline-offset: -1px; color: var(--muted-foreground); white-space: nowrap }
.board .day-column { width: 15%; padding-inline: .2rem; vertical-align: top }

/* A holiday's name. It's hatched, since any color may be a book's. */
.holiday {
  border-radius: 5px;
  background: repeating-linear-gradient(135deg, var(--border) 0 2px, transparent 2px 7px);
  font-weight: 500;
  white-space: normal;
  overflow-wrap: anywhere;
}

/* The screens that need no account. */
.lobby {
  display: grid;
  grid-template-columns: repeat(auto-fit, minmax(min(100%, 19rem), 1fr));
  gap: 2rem 4rem;
  align-items: center;
  align-content: center;
  max-width: 56rem;
  min-height: 90dvh;
  margin-inline: auto;
  padding: 1.5rem;
}
.lobby .emblem { width: 3rem; height: 3rem; color: var(--primary-text) }
.wordmark { font: 600 2.5rem/1.1 var(--font-heading) }
.wordmark + p { font-size: 1.1rem }

.sign-in { width: 100%; max-width: 24rem; margin-inline: auto }
.signed-out { visibility: hidden }
.sign-in-again { width: 26rem; border: 0; background: none; box-shadow: none }
.sign-in-again[open] { display: grid; gap: 1rem }
.sign-in-again > .row { order: -1 }
.sign-in-again::backdrop { background: var(--background) }
fieldset[name=code] { display: contents }
