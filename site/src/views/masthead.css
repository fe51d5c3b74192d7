.masthead { grid-column: 1 / -1; display: flex; align-items: center; gap: 6px }
h1 { font-size: 1.65rem; font-weight: 800; white-space: nowrap }
em { color: light-dark(#5f8408, #c6f03c) }
.tagline { flex: 1; padding-inline: 10px; color: var(--muted-foreground); line-height: 1.25 }
.ride-number { padding-inline-end: 6px; font-weight: 700; white-space: nowrap }

@variant phone {
  h1 { font-size: min(1.15rem, 4.7vw) }
  .tagline { font-size: 0.8rem }
  .ride-number { order: 2; padding: 0 }
}

@variant sideways {
  h1 { flex: 1; font-size: 1.15rem }
}

@variant tagline-below {
  .masthead { flex-wrap: wrap; row-gap: 0 }
  h1 { flex: 1 }
  .tagline { order: 1; flex: 1 1 70%; padding: 0 }
}

@variant slim {
  .masthead { column-gap: 2px }
  .ride-number { font-size: 0.8rem }
}

@variant no-tagline {
  .masthead { flex-wrap: nowrap }
  .tagline { display: none }
}

@variant ride-under-title {
  .masthead { display: grid; grid-template-columns: 1fr repeat(4, minmax(0, 44px)) }
  .ride-number { grid-area: 2 / 1; line-height: 1.1 }
  button { grid-row: 1 / span 2; width: auto; min-width: 0; padding-inline: 0 }
}

@variant shortest {
  button { height: 32px; min-height: 0; padding-block: 0 }
}
