@import "stet/look";

/* The blue of an editor's pencil, on warm paper. */
@palette { color: #27518f; gray: warm }

:root {
  --font-heading: "Iowan Old Style", Charter, "Bitstream Charter", "Palatino Linotype", Georgia, serif;
  --radius: 8px;
}

.brand { font-family: var(--font-heading); font-size: 1.15rem }
.short-form { max-width: 26rem }
.week-fields { display: grid; grid-template-columns: repeat(7, minmax(0, 1fr)); gap: .375rem; text-align: center }
.week-fields input { text-align: center; padding-inline: 0 }

/* The screens that need no account. */
.lobby {
  display: grid;
  grid-template-columns: repeat(auto-fit, minmax(min(100%, 19rem), 1fr));
  gap: 2rem 4rem;
  align-items: center;
  align-content: center;
  max-width: 56rem;
  min-height: 90dvh;
  margin-inline: auto;
  padding: 1.5rem;
}
.lobby .emblem { width: 3rem; height: 3rem; color: var(--primary-text) }
.wordmark { font: 600 2.5rem/1.1 var(--font-heading) }
.wordmark + p { font-size: 1.1rem }

.sign-in { width: 100%; max-width: 24rem; margin-inline: auto }
.signed-out { visibility: hidden }
.sign-in-again { width: 26rem; border: 0; background: none; box-shadow: none }
.sign-in-again[open] { display: grid; gap: 1rem }
.sign-in-again > .row { order: -1 }
.sign-in-again::backdrop { background: var(--background) }
fieldset[name=code] { display: contents }
