/* style.css sizes the panel, and this sheet arranges what's in it. */
.outcome { display: flex; align-items: center; justify-content: space-between; padding-inline: 18px }
#outcome { max-height: 100%; overflow: hidden auto; overflow-wrap: anywhere }
.won { border-color: var(--gold); background: var(--gold-wash) }
.lost { border-color: var(--alarm) }
.lost h2 { color: var(--alarm) }
.onward { flex: none; height: 56px; padding-inline: 26px; font-size: 1.05rem; font-weight: 700 }

.results { width: 26rem; background: var(--panel) }
.results h2 { margin-bottom: 12px; outline: none; font-size: 1.6rem; font-weight: 800; text-align: center }
.results .note { margin-top: 10px; color: var(--muted-foreground); text-align: center }
.note:empty { display: none }
footer { display: flex; flex-wrap: wrap; justify-content: center; gap: 8px; margin-top: 16px }

@variant narrow-game, sideways {
  .outcome { flex-direction: column; align-items: stretch }
}

@variant tight-ending {
  .outcome { font-size: 0.85rem }
  .outcome h2 { font-size: 1.1rem }
}

@variant shorter {
  .outcome { padding: 8px 10px; font-size: 0.85rem }
  .onward { height: 44px }
}
