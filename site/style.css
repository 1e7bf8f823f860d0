@import "stet/look";

/* The green of a street sign. */
@palette { color: #0b6b43; gray: warm }

:root {
  --sign-green: #0b6b43;
  --sign-yellow: #f9cf47;
  --font-sign: Overpass, "Highway Gothic", Bahnschrift, "DIN Alternate", var(--font-sans);
}

.role { text-transform: capitalize }
dialog.roomy { width: 38rem }
dialog { white-space: normal; text-align: start }
.short { max-width: 26rem }
.preview { max-height: 15rem; overflow: auto }
.roomy textarea { min-height: 7rem; max-height: 12rem }

/* Street signs */
.sign {
  display: inline-block;
  max-width: 100%;
  padding: 0.36em 0.85em;
  border-radius: 0.36em;
  background: var(--plate);
  color: var(--lettering);
  outline: 0.09em solid var(--lettering);
  outline-offset: -0.22em;
  font: 700 1em/1.3 var(--font-sign);
  letter-spacing: 0.02em;
  overflow-wrap: anywhere;
  print-color-adjust: exact;
}
.sign-listed { --plate: var(--sign-green); --lettering: #fff }
.sign-proposed { --plate: var(--sign-yellow); --lettering: #231d08 }
.sign-dropped { --plate: #68645e; --lettering: #fff }

.roadside {
  display: grid;
  justify-items: center;
  padding: 1.75rem 1rem 0;
  border-radius: var(--radius);
  background: linear-gradient(#5aa9dd38, #6fbf7318);
  font-size: 1.75rem;
  text-align: center;
}
.roadside .sign + .sign { margin-top: 0.2rem }
.roadside::after { content: ""; width: 0.55rem; height: 2.25rem; background: #8b9196 }

/* Two names, one above the other, so that their letters line up */
.comparison {
  display: grid;
  grid-template-columns: minmax(0, 5fr) minmax(0, 4fr) auto;
  gap: 0.5rem 1rem;
  place-items: center start;
}
.letters {
  font: 600 1.05rem ui-monospace, monospace;
  letter-spacing: 0.14em;
  text-transform: uppercase;
  overflow-wrap: anywhere;
}
.letters mark, code.shared { background: #f9cf4766; color: inherit }
.letters mark { padding: 0; border-radius: 2px }
.soundex { font-size: 0.85rem; white-space: nowrap }

.notice, .aside { display: flex; align-items: start; gap: 0.65rem }
.notice > svg, .aside > svg { flex: none; margin-top: 0.2em }
.aside { color: var(--muted-foreground) }

/* Neither answer is the main button, since the page shouldn't lean a dispatcher either way. */
.answer-form { display: flex; flex-flow: row wrap; align-items: start; gap: 0.5rem }
.answer-form, .workbench, .submit { max-width: none }
.answer-form > div { flex: 1 1 16rem }
.answer > p:first-child, .deed, .tile > * { margin: 0 }
.answer > p + .note { margin-top: 0.25rem }
.answer-form textarea { width: 100%; min-height: 0 }
.consent svg { color: var(--success) }
.object svg { color: var(--destructive) }

/* A proposal's facts and history */
.facts { display: grid; grid-template-columns: minmax(0, 1fr); gap: 0.6rem; overflow-wrap: anywhere }
.facts > div { display: block }
.facts dt { color: var(--muted-foreground); font-size: 0.8rem }
.timeline { list-style: none; padding: 0; margin-inline-start: 0.3rem }
.timeline li {
  position: relative;
  margin: 0;
  padding: 0 0 1rem 1.1rem;
  border-left: 2px solid var(--border);
}
.timeline li:last-child { border-color: transparent; padding-bottom: 0 }
.timeline li::before {
  content: "";
  position: absolute;
  inset: 0.35rem auto auto -6px;
  width: 10px;
  height: 10px;
  border-radius: 50%;
  background: var(--muted-foreground);
}
.note {
  margin-top: 0.25rem;
  padding: 0.45rem 0.7rem;
  border-radius: var(--radius);
  background: var(--muted);
  white-space: pre-line;
  overflow-wrap: anywhere;
}

/* A submission's planned streets */
.plan { display: grid; gap: 1rem; grid-template-columns: repeat(auto-fill, minmax(min(21rem, 100%), 1fr)) }
.submission hgroup, .planned, .location { min-width: 0; overflow-wrap: anywhere }
.planned { align-content: start }
.choices { display: grid; gap: 0.5rem; margin: 0; padding-inline-start: 1.5rem }
.choices li { margin: 0 }
.choices li::marker { color: var(--muted-foreground) }
.choices .row { align-items: baseline }
.planned h2 { margin: 0 }
.choice-notes { display: grid; gap: 0.15rem; margin-top: 0.3rem; overflow-wrap: anywhere }
.choice:has(.field-error) .choice-notes .danger { display: none }
.progress { max-width: 21rem }
.ready-names, .report { overflow-wrap: anywhere }
.ready-names .location { margin-top: 0.25rem }

/* The letter */
.letter { max-width: 46rem; overflow-wrap: anywhere }
.letter .facts { grid-template-columns: repeat(2, minmax(0, 1fr)); gap: 0.6rem 1rem; margin-block: 1.5rem }
.letter .incomplete {
  width: fit-content;
  margin: 0 0 0.75rem;
  padding: 0.15em 0.6em;
  border: 2px solid;
  color: var(--destructive);
  font-size: 1.25rem;
  font-weight: 700;
}
.lines { padding: 0; list-style: none; border-bottom: 1px solid var(--border) }
.lines li {
  display: grid;
  grid-template-columns: repeat(auto-fit, minmax(min(16rem, 100%), 1fr));
  gap: 0.15rem 1rem;
  margin: 0;
  padding-block: 0.6rem;
  border-top: 1px solid var(--border);
  break-inside: avoid;
}
.lines p { margin: 0 }
@media print { .letter-tools { display: none } }

/* Screens */
.workbench, .case { display: grid; gap: 1.5rem; align-items: start }
.queued { display: grid; gap: 0.5rem 1.5rem; margin-top: 1rem }
.board { display: grid; gap: 1rem; margin-top: 0.5rem }
section + .board { margin-top: 2.5rem }
.tray {
  display: grid;
  gap: 0.75rem;
  align-content: start;
  padding: 0.75rem;
  border-top: 4px solid;
  border-radius: 0 0 var(--radius) var(--radius);
  background: var(--muted);
}
.tray.ready { border-color: var(--success-mark) }
.tray.with_dispatch { border-color: var(--warning-mark) }
.tray.objected { border-color: var(--destructive) }
.tray > h2 { display: flex; justify-content: space-between; margin: 0 }
.tiles { display: grid; gap: 1rem; grid-template-columns: repeat(auto-fill, minmax(18rem, 1fr)) }
.tile {
  display: grid;
  gap: 0.5rem;
  place-content: start;
  justify-items: start;
  color: inherit;
  text-decoration: none;
}
.tile:hover { border-color: var(--primary) }
.tile .sign { font-size: 1.1rem }
.retired-objection { color: var(--destructive); overflow-wrap: anywhere }
.area { border-top: 4px solid var(--sign-green) }
.area-filter { width: auto }
.byline { display: grid; overflow-wrap: anywhere }

@media (min-width: 56rem) {
  .workbench { grid-template: auto 1fr / 22rem minmax(0, 1fr) }
  .findings { grid-area: 1 / 2 / span 2 }
  .board { grid-template-columns: repeat(3, minmax(0, 1fr)) }
  .queued { grid-template-columns: 16rem minmax(0, 1fr) }
  .case { grid-template-columns: minmax(0, 1fr) 21rem; gap: 2rem }
}

/* Between a phone and a laptop, the top bar has no room for everything. */
@media (max-width: 66rem) {
  .shell > header .wide-only { display: none }
}

@media (40rem < width < 60rem) {
  .shell > header nav svg, .shell > header .role { display: none }
}

@media (max-width: 36rem) {
  .clash h3 { flex-basis: 100% }
}

/* Signing in */
.welcome {
  display: grid;
  grid-template-columns: repeat(auto-fit, minmax(min(20rem, 100%), 1fr));
  gap: 2rem 3rem;
  place-content: center;
  align-items: center;
  max-width: 58rem;
  min-height: 100dvh;
  margin-inline: auto;
  padding: 1.5rem;
}
.sign-in { width: 100%; max-width: 24rem; margin-inline: auto }
.signed-out { visibility: hidden }
.sign-in-again { width: 26rem; border: 0; background: none; box-shadow: none }
.sign-in-again[open] { display: grid; gap: 1rem }
.sign-in-again > .row { order: -1 }
.sign-in-again::backdrop { background: var(--background) }
fieldset[name=code] { display: contents }
