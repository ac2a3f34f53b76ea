@import "stet/look";

/* This is --amber, but a palette is worked out as the site is built, so it can't read a variable. */
@palette { color: #f0b04a; gray: warm }

:root {
  --font-heading: Georgia, "Liberation Serif", serif;
  --radius: 0.9rem;
  --amber: #f0b04a;
  --cream: #fdf1d6;
  --teal: #2c6563;
  --night: rgb(15 19 42 / 0.82);
}

html, body { height: 100%; overflow: hidden; background: #11162b }
main { color: var(--cream); -webkit-user-select: none; user-select: none }

.kitchen { position: fixed; inset: 0; width: 100%; height: 100%; touch-action: none; cursor: grab }
.kitchen:active { cursor: grabbing }

/* Two fingers on the kitchen are only a pinch while there's a zoom to undo. */
.kitchen.zoomed { touch-action: pinch-zoom }

.eyebrow { color: var(--amber); font-size: 0.85rem; letter-spacing: 0.14em; text-transform: uppercase }

/* The row of nights, on the title and in the morning */

.nights { display: flex; gap: 0.3rem }

.nights button {
  flex: 1;
  flex-direction: column;
  gap: 0.1rem;
  min-width: 0;
  height: 2.75rem;
  padding: 0;
  border: 1px solid color-mix(in srgb, currentColor 35%, transparent);
  border-radius: 0.7rem;
  background: none;
  color: inherit;
  font-size: 0.85rem;
  line-height: 1;
}

.nights .filled { border-color: var(--teal); background: var(--teal); color: #fff }
.nights [aria-pressed="true"] { border: 3px solid #e89b1c; font-weight: 700 }

/* The title */

.title {
  position: fixed;
  top: 50%;
  right: 5vw;
  translate: 0 -50%;
  display: grid;
  gap: 0.9rem;
  justify-items: start;
  width: min(27rem, 52vw);
  max-height: 96dvh;
  overflow: auto;
  padding: 1.75rem 2rem;
  border-radius: 1.5rem;
  background: var(--night);
  font-size: 1.05rem;
  line-height: 1.5;
}

.title > * { margin: 0 }
.title h1 { font-size: clamp(2rem, 4.4vw, 3.6rem); line-height: 1.02 }
.title .small { font-size: 0.9rem; opacity: 0.8 }
.title .nights { justify-self: stretch }
.title .brief { min-height: 4.5em }
.brief strong:first-child { color: var(--amber) }
.title .primary { height: 3rem; padding-inline: 1.75rem; font-size: 1.1rem }

@media (orientation: portrait) {
  .title { inset: auto 0.75rem 0.75rem; translate: none; width: auto; gap: 0.7rem; padding: 1.4rem }
}

@media (max-height: 40rem), (max-width: 30rem) {
  .title { gap: 0.5rem; padding: 1rem 1.25rem; font-size: 0.9rem; line-height: 1.35 }
  .title h1 { font-size: 1.7rem }
  .title .brief { min-height: 4.05em }
  .title .small { font-size: 0.8rem }
}

@media (max-height: 30rem) and (orientation: landscape) {
  .title {
    right: 0.75rem;
    gap: 0.35rem;
    width: min(30rem, 60vw);
    /* The row of five nights needs this much, or the last of them would be off to the side. */
    min-width: min(13.5rem, 100vw - 1.5rem);
    padding-block: 0.6rem;
  }

  .title .eyebrow { font-size: 0.7rem }
  .title .brief { min-height: 2.7em }
  .title .primary { height: 2.5rem }
}

/* What lies over the kitchen. Only its buttons take presses, so the dough can be drawn anywhere.
   The camera leaves room for it, by the heights in camera.stet. */

.hud {
  position: fixed;
  inset-inline: 0.75rem;
  display: flex;
  gap: 0.5rem;
  pointer-events: none;
}

header.hud { top: 0.75rem; align-items: start }
footer.hud { bottom: 0.75rem; align-items: end; justify-content: end }

.hud button {
  flex: none;
  height: 3rem;
  border: 1px solid rgb(253 241 214 / 0.25);
  border-radius: 1.5rem;
  background: var(--night);
  color: inherit;
  pointer-events: auto;
}

.hud button:hover:enabled { border-color: var(--amber) }
.switches { display: flex; gap: 0.5rem }
.hud .round { width: 3rem; padding: 0 }
.hud .lump { padding-inline: 1.2rem; touch-action: manipulation }

/* The button is pressed again and again, so it always has the room for its longest words. */
.lump .words { font-variant-numeric: tabular-nums }
.lump .words::after { content: "Leave more (00)"; display: block; height: 0; visibility: hidden }

@media (hover: none) {
  .hud .key { display: none }
}

.hint {
  margin: 0 auto;
  padding: 0.7rem 1.3rem;
  border-radius: 1.5rem;
  background: var(--night);
  font: italic 1.1rem / 1.4 var(--font-heading);
  text-align: center;
}

/* The hint stays beside the button. Under it, a change of hint would move the button, and over it,
   the hint would hide dough that's in the sink. */
@media (max-width: 44rem) {
  .hint { flex: 1; margin: 0; font-size: 1rem }
}

@media (max-width: 30rem) {
  .hint { padding: 0.5rem 0.6rem }
  .hud .lump { flex-direction: column; gap: 0.1rem; width: 5.75rem; height: 4.5rem; padding: 0 0.4rem }
  .lump .words { font-size: 0.9rem; line-height: 1.15; white-space: normal }
  .lump .key { display: none }
}

.readouts { flex: 1; display: flex; gap: 0.25rem 0.4rem; align-items: start; min-width: 0 }

.gauges {
  flex: none;
  display: flex;
  flex-wrap: wrap;
  gap: 0.2rem 1.4rem;
  max-width: 100%;
  margin: 0;
  padding: 0.5rem 1.2rem;
  border-radius: 1rem;
  background: var(--night);
  white-space: nowrap;
}

.gauges dt { color: #c9c3d8; font-size: 0.7rem; letter-spacing: 0.1em; text-transform: uppercase }
.gauges dd { margin: 0; font-size: 1.15rem; font-weight: 600; font-variant-numeric: tabular-nums }
.gauges .rise dd { width: 2.7em; background: linear-gradient(var(--amber) 0 0) bottom left no-repeat }

.order {
  display: flex;
  flex-wrap: wrap;
  gap: 0 1rem;
  align-content: center;
  margin: 0;
  padding: 0.3rem 1rem;
  border-radius: 1rem;
  background: var(--night);
  font-size: 0.95rem;
  line-height: 1.25;
  list-style: none;
  white-space: nowrap;
}

.order li { display: flex; gap: 0.3em; align-items: center; margin: 0 }
.order small { color: #c9c3d8; font-size: 1em; font-variant-numeric: tabular-nums }
.order .met { color: #a6e394 }

@media (min-width: 44.01rem) {
  .order { align-self: stretch }
}

@media (min-width: 72rem) {
  .order::before { content: "Order"; color: var(--amber); font-weight: 600 }
}

@media (max-width: 64rem) {
  .gauges { column-gap: 0.8rem; padding-inline: 0.8rem }
  .order { column-gap: 0.6rem; padding-inline: 0.6rem; font-size: 0.75rem }
}

@media (max-width: 44rem) {
  .readouts { flex-direction: column }
  .gauges { padding-block: 0.25rem }
}

@media (max-width: 34rem) {
  .gauges { column-gap: 0.6rem; padding-inline: 0.6rem }
  .gauges dt { letter-spacing: 0 }
  .gauges dd { font-size: 0.9rem }
  .switches { flex-direction: column-reverse }
}

/* The pause */

dialog.pause { width: min(34rem, 100vw - 1.5rem); background: #1a2040; color: var(--cream) }
.pause h2 { font: bold 1.9rem var(--font-heading) }
.pause footer { justify-content: start }
.how { display: grid; grid-template-columns: auto 1fr; gap: 0.7rem 1.1rem; margin-block: 1rem }
.how dt { color: var(--amber); font-weight: 600 }
.how dd { margin: 0 }

@media (max-width: 30rem), (max-height: 30rem) {
  dialog.pause { padding: 1rem; font-size: 0.85rem; line-height: 1.35 }
  .how { gap: 0.4rem 0.7rem; margin-block: 0.5rem }
}

/* The morning. The camera keeps the kitchen in the share of the screen that's outside the panel. A
   panel that needs more than the rest can be scrolled up over the kitchen. */

.daybreak { position: fixed; inset: 0; overflow: hidden auto }
.outside { position: relative; min-height: 48%; padding: 4dvh 0.75rem 0.25rem }

.morning {
  display: flex;
  flex-direction: column;
  min-height: 52%;
  border-top: 0.5rem solid #c98c4e;
  background: linear-gradient(#fff8e8, #f8e8c6);
  color: #3b2616;
  -webkit-user-select: text;
  user-select: text;
}

.findings {
  flex: 1;
  display: flex;
  gap: 1rem 2.5rem;
  align-items: safe center;
  justify-content: safe center;
  min-height: 6rem;
  padding: 0.75rem 1.5rem;
}

.morning > footer {
  display: grid;
  grid-template-columns: 17rem minmax(0, 34rem) auto;
  gap: 0.4rem 1.25rem;
  align-items: center;
  align-content: end;
  justify-content: center;
  padding: 0.6rem 1.5rem;
  border-top: 1px solid #dcc59c;
  background: #f3dfb4;
}

.morning .brief { margin: 0; line-height: 1.3 }
.morning .brief strong:first-child { color: #9a5210 }
.morning .primary { height: 2.75rem; padding-inline: 1.5rem; font-size: 1rem }
.morning .loaf { flex: none; width: min(24vw, 56dvh); height: auto }
.verdict { display: grid; gap: 0.45rem; max-width: 44rem }
.verdict > *, .verdict p, .figures dd { margin: 0 }
.verdict .eyebrow { color: #9a5210; font-weight: 600 }
.verdict h2 { font: bold clamp(1.6rem, 3vw, 2.6rem) / 1.05 var(--font-heading) }
.verdict h2:focus { outline: none }
#ledger, #best, .figures dt { color: #6f5638 }

.outcome, .outcome ul { display: flex; flex-wrap: wrap; gap: 0 0.8em; margin: 0; padding: 0 }
.outcome li, .outcome strong { display: flex; gap: 0.3em; align-items: center; margin: 0 }
.outcome { color: #a3361c }
.outcome .filled { color: var(--teal); font-size: 1.15em }
.new-jar { color: inherit }
.new-jar p { color: #6f5638 }
.flour { width: 0.8em; height: 0.8em; border: 1px solid #6f5638; border-radius: 50% }

.figures { display: flex; gap: 0.5rem 2rem }
.figures div { display: flex; flex-wrap: wrap; gap: 0 0.5rem; align-items: baseline }
.figures dd { font: bold 1.4rem var(--font-heading) }

.rosettes { display: flex; flex-wrap: wrap; gap: 0.4rem; padding: 0; list-style: none }

.rosettes li {
  position: relative;
  display: flex;
  gap: 0.35rem;
  align-items: center;
  margin: 0;
  padding: 0.3rem 0.8rem;
  border: 1px dashed #b79d72;
  border-radius: 1rem;
  color: #6f5638;
}

.rosettes .won { border: 1px solid var(--teal); background: var(--teal); color: #fff }

/* No two of the morning's queries set the same thing in the same window, so their order is free. */

/* What scrolls. Wherever there's room, the findings take what the footer leaves and scroll by
   themselves, so the next night stays in reach. In any other window, the panel scrolls as one. */
@media (width >= 34rem) and (height >= 20rem), (width >= 20rem) and (orientation: portrait) {
  .findings { contain: size; overflow: auto }
  .morning > footer { align-content: safe center }
}

/* Where the footer goes. On an upright phone, the nights have a row of their own in it. */
@media (20rem <= width <= 44rem) and (orientation: portrait) {
  .morning > footer { grid-template-columns: 1fr auto }
  .morning .nights { grid-column: 1 / -1 }
  .morning .brief { min-height: 3.9em; align-content: center }
}

/* In a low, wide window it's beside the findings. */
@media (width >= 34rem) and (height <= 32rem) {
  .morning { flex-direction: row }
  .findings { min-width: 0 }
  .morning > footer { grid-template-columns: 14rem }
  .morning .brief { min-height: 3.9em }
}

/* In a window that's too narrow for either, it's one column, and the findings wrap. */
@media (width < 20rem), (width < 34rem) and (orientation: landscape) {
  .morning > footer { grid-template-columns: minmax(0, 1fr) }
  .verdict h2 { text-wrap: wrap }
  .figures { flex-wrap: wrap }
}

/* How large things are in a small window, which is always just one of the three kinds inside. */
@media (height <= 43rem), (width <= 44rem) {
  .verdict { line-height: 1.35 }
  .rosettes { gap: 0.25rem }
  .rosettes li { gap: 0.15rem; padding: 0.1rem 0.4rem; font-size: 0.75rem }

  /* A small laptop. */
  @media (orientation: landscape) and (height > 32rem) {
    .verdict { gap: 0.2rem; font-size: 0.85rem }
    .verdict h2 { font-size: 1.5rem }
    .figures dd { font-size: 1.15rem }
    .morning .brief { font-size: 0.85rem }
  }

  /* A phone on its side. */
  @media (orientation: landscape) and (height <= 32rem) {
    .findings { gap: 0.75rem; padding: 0.4rem 0.75rem }
    .morning .loaf { width: min(16vw, 60dvh) }
    .verdict { gap: 0.25rem; font-size: 0.75rem }
    .verdict .eyebrow { font-size: 0.7rem }
    .verdict h2, .figures dd { font-size: 1.15rem }
    .figures { column-gap: 1rem }
    .morning > footer { padding: 0.3rem 0.6rem }
    .morning .brief { font-size: 0.75rem }
    .morning .primary { height: 2.25rem; font-size: 0.85rem }
  }

  /* An upright phone, where the verdict runs round the loaf. */
  @media (orientation: portrait) {
    .findings { display: block; padding: 0.5rem 1rem }
    .morning .loaf { float: right; width: 28vw }
    .verdict { display: block; font-size: 0.85rem }
    .verdict > * + * { margin-top: 0.3rem }
    .verdict .eyebrow { font-size: 0.7rem; letter-spacing: 0.08em }
    .verdict h2, .figures dd { font-size: 1.2rem }
    .outcome { clear: both }
    .figures { column-gap: 1rem }
    .morning > footer { gap: 0.4rem 0.6rem; padding: 0.4rem 0.75rem }
    .morning .brief { font-size: 0.8rem }
    .morning .primary { padding-inline: 0.8rem; font-size: 0.9rem }
  }
}

/* The end of the week, which lies over the kitchen */

.party { position: absolute; inset: 0; overflow: hidden; pointer-events: none }
.party span { background: #d1604a }
.party span:nth-child(3n) { background: var(--amber) }
.party span:nth-child(3n + 1) { background: #7fb4e6 }
.bunting { display: flex; gap: 0.3rem }
.bunting span { flex: 1 0 2rem; height: min(3rem, 7dvh); clip-path: polygon(0 0, 100% 0, 50% 100%) }
.confetti { position: absolute; top: -1rem; width: 0.5rem; height: 0.8rem }

.send-off {
  position: relative;
  width: fit-content;
  margin-inline: auto;
  padding: 0.4em 1.2em;
  border-radius: 1rem;
  border: 2px solid var(--cream);
  background: var(--teal);
  color: #fff;
  font-size: clamp(0.75rem, 2.4dvh, 1rem);
  text-align: center;
}

.send-off > * { margin: 0 }
.send-off h3 { font: bold clamp(1.1rem, 2.4vw, 1.9rem) / 1.3 var(--font-heading) }
.send-off svg { display: inline; margin-right: 0.3em; color: #ffd45e }

@media (prefers-reduced-motion: no-preference) {
  .daybreak { animation: slide-up 0.9s 1.2s ease-out backwards }
  .party, .send-off { animation: appear 0.6s 2.1s backwards }
  .confetti { animation: flutter 3s linear 4 }
}

@keyframes appear {
  from { opacity: 0 }
}

@keyframes flutter {
  to { translate: 2rem 52dvh; rotate: 1 1 1 900deg }
}

@keyframes slide-up {
  from { translate: 0 52% }
}
