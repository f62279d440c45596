/* A phone has no room for the help that's needed beside the date, so that goes below. */
@media screen and (width < 48rem) {
  .days li { display: grid; grid-template-columns: 1fr auto; row-gap: 0 }
  .days button { grid-area: 1 / 2 / span 2 }
}
