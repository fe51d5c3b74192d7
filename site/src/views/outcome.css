.outcome {
  display: flex;
  flex-wrap: wrap;
  align-items: center;
  justify-content: space-between;
  gap: 10px;
  min-height: 104px;
  margin-top: 10px;
  padding-inline: 18px;
}

.won { border-color: var(--gold); background: var(--gold-wash) }
.lost { border-color: var(--alarm) }
.lost h2 { color: var(--alarm) }
h2 { font-size: 1.35rem; font-weight: 800 }
.onward { height: 56px; padding-inline: 26px; font-size: 1.05rem; font-weight: 700 }

.results { width: 26rem; background: var(--panel) }
.results h2 { margin-bottom: 12px; outline: none; font-size: 1.6rem; text-align: center }
.results .note { margin-top: 10px; color: var(--muted-foreground); text-align: center }
.note:empty { display: none }
footer { display: flex; flex-wrap: wrap; justify-content: center; gap: 8px; margin-top: 16px }

@media (height < 740px) {
  .outcome { min-height: 84px }
}

@media (width < 700px) {
  .onward { width: 100% }
}

@media (height < 500px) and (width >= 560px) {
  .outcome { align-content: space-between; margin-top: 0; padding: 10px; font-size: 0.85rem }
  h2 { font-size: 1.1rem }
  .onward { width: 100% }
}
