@import "stet/look";

/* Maple syrup. The build works out the page's other colors from this one. */
@palette { color: #a8480f; gray: warm }

:root {
  --radius: 10px;
  --font-size: 15px;
  --font-heading: "Iowan Old Style", Charter, "Bitstream Charter", Georgia, serif;
}

/* The booth's striped awning. */
@media screen {
  .shell > header, .welcome {
    border-top: 6px solid;
    border-image: repeating-linear-gradient(90deg, #c8402f 0 28px, #fbeedb 28px 56px) 6 0 0;
    box-shadow: 0 1px var(--border);
  }
}

.welcome {
  display: flex;
  flex-wrap: wrap;
  place-content: center;
  align-items: center;
  gap: 2rem 4rem;
  min-height: 100dvh;
  padding: 1.5rem;
  background: var(--warning-soft);
}
.welcome > * { max-width: 24rem }
.welcome > .sign-in { margin: 0 }
.welcome h1 { font-size: 2.4rem; line-height: 1.1 }

.sign-in { width: 100%; max-width: 24rem; margin-inline: auto }
.signed-out { visibility: hidden }
.sign-in-again { width: 26rem; border: 0; background: none; box-shadow: none }
.sign-in-again[open] { display: grid; gap: 1rem }
.sign-in-again > .row { order: -1 }
.sign-in-again::backdrop { background: var(--background) }
fieldset[name=code] { display: contents }

.columns { align-items: start }
.list small { white-space: normal }
.list:empty { display: none }
.booth-form { max-width: 32rem }

.field-row { display: flex; flex-flow: row wrap; align-items: end; gap: 0.75rem }
.field-row > :is(label, div) { flex: 1 1 6.5rem }
.field-row > button { align-self: end }
form.field-row { max-width: 52rem }
fieldset > .row { --gap: 0.5rem 1.5rem }
.field-row > .form-error { flex-basis: 100% }

/* Each job has one of the look's six colors. */
.hue-1 { --tint: var(--tint-1); --ink: var(--ink-1) }
.hue-2 { --tint: var(--tint-2); --ink: var(--ink-2) }
.hue-3 { --tint: var(--tint-3); --ink: var(--ink-3) }
.hue-4 { --tint: var(--tint-4); --ink: var(--ink-4) }
.hue-5 { --tint: var(--tint-5); --ink: var(--ink-5) }
.hue-6 { --tint: var(--tint-6); --ink: var(--ink-6) }

.need { width: 2.75rem; padding-inline: 0; text-align: center; font-weight: 600 }
.need.none { background: none; color: var(--muted-foreground); font-weight: 400 }
table .badge { margin-inline: 0 }

.alarm {
  display: inline-block;
  align-self: center;
  width: 13px;
  border-radius: 2px;
  background: var(--destructive);
  color: var(--background);
  font: 800 11px / 13px var(--font-sans);
  text-align: center;
}

.plan { gap: 1.75rem }

/* The plan's charts. timeline.stet says how they're put together. */
.timeline { display: grid; gap: 5px; print-color-adjust: exact }
.lane { display: grid; grid-template-columns: 11rem minmax(0, 1fr) 6rem; align-items: center; gap: 0.25rem 1rem }
.track { display: grid; grid-template-columns: repeat(var(--hours), minmax(0, 1fr)); gap: 3px }
.axis small { padding-inline-start: 3px; border-inline-start: 1px solid var(--input); color: var(--muted-foreground) }

@media screen and (width < 48rem) {
  .timeline { gap: 0.75rem }
  .lane { grid-template-columns: 1fr auto }
  .lane > .track { grid-area: 2 / 1 / auto / -1 }
  .axis small { padding-inline-start: 1px; font-size: 0.65rem }
}
