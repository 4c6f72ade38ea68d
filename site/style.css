@import "stet/look";
@palette { color: #ffb347; gray: cool }

html, body { margin: 0; height: 100%; overflow: hidden; background: #0b0a12; }
main { color: #f3ead9; }
canvas { position: fixed; inset: 0; width: 100%; height: 100%; touch-action: none; cursor: crosshair; outline-offset: -2px; }

/* This stands in for the cursor while the keys are pointing. */
.crosshair {
  position: fixed;
  z-index: 1;
  width: 14px;
  height: 14px;
  translate: -50% -50%;
  border: 2px solid white;
  border-radius: 50%;
  box-shadow: 0 0 0 2px #0b0a12;
  pointer-events: none;
}

/* These lie over the picture, and let the pointer through to it. */
main > header, main > footer { position: fixed; pointer-events: none; user-select: none; }

main > footer { inset: auto 0.5rem 0.5rem; display: grid; justify-items: center; gap: 0.3rem; }
main > footer p { margin: 0; padding: 0.1em 0.8em; border-radius: 1em; background: #0b0a12c0; text-align: center; }

.toolbar { display: flex; flex-wrap: wrap; justify-content: center; gap: 0.3rem 0.75rem; }
.tools {
  display: flex;
  gap: 2px;
  padding: 3px;
  border: 1px solid #ffffff1c;
  border-radius: 0.7rem;
  background: #15131dd9;
  pointer-events: auto;
}
/* A low window only has room under the floor for one row of buttons. */
@media (max-width: 34rem), (max-width: 58rem) and (max-height: 40rem), (pointer: coarse) and (max-width: 66rem) and (max-height: 40rem) {
  .tools button { min-width: 0; width: auto; padding-inline: 0.45rem; font-size: 0.85rem; }
}
@media (max-width: 28rem), (max-width: 49rem) and (max-height: 40rem) {
  .tools button:not(.icon) svg { display: none; }
}
@media (max-width: 22rem), (max-width: 41rem) and (max-height: 40rem) {
  .toolbar { column-gap: 0.3rem; }
  .tools { gap: 0; }
  .tools button { gap: 0.2em; padding-inline: 0.37rem; font-size: 0.8rem; }
}
.tools .errand:enabled { color: #ffb347; }
/* It's as wide as "Set it" needs, so that no button moves when its label changes. */
.tools button.hint { width: 4.4em; padding-inline: 0; }
.tools [aria-pressed="true"], .books [aria-pressed="true"] { background: #ffb347; color: #241503; }
.count { min-width: 1.4em; border-radius: 1em; background: color-mix(in srgb, currentColor 18%, transparent); }

.toasts { --toasts-inset: auto 1rem 4rem auto; }
@media (orientation: portrait) { .toasts { --toasts-inset: auto 1rem 7.5rem auto; } }

main > header { inset: 0.9rem auto auto 1.2rem; display: grid; gap: 0.5rem; text-shadow: 0 0 8px #0b1028; }
h1 { justify-self: start; margin: 0; font: italic 400 clamp(1.3rem, 4.4vmin, 2.4rem) / 1.1 Georgia, serif; color: #ffd9a0; }

header dl { display: flex; margin: 0; font-size: clamp(0.75rem, 2vmin, 1rem); font-variant-numeric: tabular-nums; }
header dt { font-size: 0.75em; letter-spacing: 0.08em; text-transform: uppercase; color: #aab2d6; }
header dd { margin: 0; white-space: nowrap; }

/* The ledger reads as a sum. Its signs take up the slack as the figures change, so that the button
   beside it keeps still, and a second press can't land on the bank. */
.ledger { min-width: 21em; }
.ledger > :not(:last-child) { flex-grow: 1; }
.ledger dd { display: flex; }
.ledger dd::after { content: "+"; margin: 0 auto; padding: 0 0.15em; color: #aab2d6; }
.ledger > :nth-child(3) dd::after { content: "="; }
.ledger > :last-child dd::after { content: none; }
.ledger dt { padding-right: 1.4em; }
.ledger .falling { color: #ff8a80; }

.books { display: flex; align-items: center; gap: 0.4rem; }
.books button {
  min-width: 0;
  min-height: 0;
  height: 1.6rem;
  padding: 0 0.35rem;
  border: 1px solid #ffffff3c;
  background: #15131dd9;
  font-size: 0.75rem;
  text-shadow: none;
  pointer-events: auto;
}
/* On a small phone that's turned sideways, the bank rises right behind the Weight. */
@media (orientation: landscape) and (max-width: 42rem) {
  .books button { translate: -100% -1.8rem; }
}

.progress { gap: 1.4em; }
@media (max-width: 24rem) { .progress { gap: 0.7em; } }
.progress > div { white-space: nowrap; }
.progress dd { display: inline-block; }
header .practice { margin-left: 0.4em; padding: 0 0.4em; border-radius: 1em; font-size: 0.85em; background: #ffd9a0; color: #241503; text-shadow: none; }

/* It's the color of the chalk that it speaks of. */
.hint-note {
  justify-self: start;
  max-width: 18rem;
  margin: 0;
  padding: 0.2em 0.7em;
  border-radius: 0.7em;
  background: #f3ead9;
  color: #0b0a12;
  font-size: 0.85rem;
  line-height: 1.35;
  text-shadow: none;
}
.hint-note:empty { padding: 0; }

/* A low window has no room for the advice under the floor's gauges, so it goes in the sky. */
@media (orientation: landscape) and (max-height: 52rem) {
  main > footer p { position: fixed; inset: 0.9rem 0.5rem auto max(20rem, 52vmin); width: fit-content; font-size: clamp(0.8rem, 2.7vmin, 1rem); line-height: 1.4; text-align: left; }
}
/* In a lower one, a hint under the header would cover the tunnel. */
@media (orientation: landscape) and (max-height: 28rem) {
  .hint-note { position: fixed; inset: auto 0.5rem 3.8rem; justify-self: center; max-width: none; }
}

#callout {
  width: max-content;
  padding: 0.3em 0.7em;
  border: 1px solid #ffffff2c;
  border-radius: 0.7em;
  background: #0b0a12f0;
  font-size: clamp(0.8rem, 1.9vmin, 0.95rem);
  line-height: 1.35;
  pointer-events: none;
  user-select: none;
}
#callout p { max-width: 24em; margin: 0; }
.reading { color: #8fefff; }
.forecast { color: #f3ead9; }

dialog { width: 38rem; }
dialog h2 { outline: none; }
dl.shortcuts { display: grid; grid-template-columns: 1fr 1fr; column-gap: 2rem; }
