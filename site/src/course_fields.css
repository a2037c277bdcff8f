.field-row { display: grid; grid-template-columns: repeat(auto-fit, minmax(min(14rem, 100%), 1fr)); gap: 1rem }
.tally { display: grid; grid-template-columns: 13rem repeat(5, minmax(0, 1fr)); gap: 0.25rem 0.5rem }
.tally > :first-child { align-self: end }
.tally input { width: 100%; min-width: 0 }

@media (width < 40rem) {
  .tally { grid-template-columns: repeat(5, minmax(0, 1fr)) }
  .tally > :first-child { grid-column: 1 / -1 }
}
