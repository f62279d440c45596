@import "stet/look";

/* Maple syrup. The build works out the page's other colors from this one. */
@palette { color: #a8480f; gray: warm }

:root {
  --radius: 10px;
  --font-size: 15px;
  --font-heading: "Iowan Old Style", Charter, "Bitstream Charter", Georgia, serif;
}

/* The booth's striped awning. */
@media screen {
  .shell > header, .welcome {
    border-top: 6px solid;
    border-image: repeating-linear-gradient(90deg, #c8402f 0 28px, #fbeedb 28px 56px) 6;
  }
}

.welcome {
  display: flex;
  flex-wrap: wrap;
  place-content: center;
  align-items: center;
  gap: 2rem 4rem;
  min-height: 100dvh;
  padding: 1.5rem;
  background: var(--warning-soft);
}
.welcome > * { max-width: 24rem }
.welcome > .sign-in { margin: 0 }
.welcome h1 { font-size: 2.4rem; line-height: 1.1 }

.sign-in { width: 100%; max-width: 24rem; margin-inline: auto }
.signed-out { visibility: hidden }
.sign-in-again { width: 26rem; border: 0; background: none; box-shadow: none }
.sign-in-again[open] { display: grid; gap: 1rem }
.sign-in-again > .row { order: -1 }
.sign-in-again::backdrop { background: var(--background) }
fieldset[name=code] { display: contents }

.columns { align-items: start }
.list:empty { display: none }
.booth-form { max-width: 32rem }
