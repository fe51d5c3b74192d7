.outcome {
  display: flex;
  align-items: center;
  justify-content: space-between;
  gap: 10px;
  min-height: 104px;
  margin-top: 10px;
  padding-inline: 18px;
}

#outcome { max-height: 100%; overflow: hidden auto; overflow-wrap: anywhere }
.won { border-color: var(--gold); background: var(--gold-wash) }
.lost { border-color: var(--alarm) }
.lost h2 { color: var(--alarm) }
h2 { font-size: 1.35rem; font-weight: 800 }
.onward { flex: none; height: 56px; padding-inline: 26px; font-size: 1.05rem; font-weight: 700 }

.results { width: 26rem; background: var(--panel) }
.results h2 { margin-bottom: 12px; outline: none; font-size: 1.6rem; text-align: center }
.results .note { margin-top: 10px; color: var(--muted-foreground); text-align: center }
.note:empty { display: none }
footer { display: flex; flex-wrap: wrap; justify-content: center; gap: 8px; margin-top: 16px }

@media (height < 740px) {
  .outcome { min-height: 84px }
}

@container (620px <= width < 760px) {
  .outcome { font-size: 0.85rem }
  h2 { font-size: 1.1rem }
}

@container (width < 620px) {
  .outcome { flex-direction: column; align-items: stretch }
}

@media (height < 680px) {
  .outcome { gap: 6px; margin-top: 4px; padding: 8px 10px; font-size: 0.85rem }
  h2 { font-size: 1.1rem }
  .onward { height: 44px }
}

@media (height < 680px) and (width >= 560px) and (orientation: landscape) {
  .outcome { flex-direction: column; align-items: stretch; margin-top: 0 }
}
