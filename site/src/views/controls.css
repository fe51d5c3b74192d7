.controls {
  display: grid;
  grid-template-columns: 1fr 168px 168px;
  align-items: center;
  gap: 10px;
  min-height: 104px;
  margin-top: 10px;
  padding: 10px 10px 10px 18px;
}

.news { display: flex; align-items: center; gap: 14px; line-height: 1.35 }
.recap { font-size: 1.05rem; font-weight: 700 }
.forecast { color: var(--muted-foreground) }
.urgent { color: var(--alarm); font-weight: 700 }

.move {
  flex-direction: column;
  gap: 3px;
  height: auto;
  min-height: 80px;
  padding: 6px 10px;
  border: 0;
  background: var(--primary);
  color: var(--primary-foreground);
  line-height: 1.2;
  white-space: normal;
}

.move:hover { filter: brightness(1.12) }
.move strong { display: flex; align-items: center; gap: 6px; font-size: 1rem }
.move small { color: inherit; font-size: 0.76rem; font-weight: 400 }

/* The cover's button is never where a move's button or Skip was, so a late tap on those misses it. */
.shared .news { grid-column: 1 / -1; justify-content: space-between }
.cover .news { flex-direction: row-reverse; justify-content: start; gap: 18px }
h2 { font-size: 1.35rem; font-weight: 800; overflow-wrap: anywhere }

.uncover {
  flex: none;
  height: auto;
  min-width: 9rem;
  min-height: 56px;
  border: 0;
  background: var(--gold);
  color: #2b2118;
  font-size: 1.05rem;
  font-weight: 800;
}

@media (height < 740px) {
  .controls { grid-template-columns: 1fr 150px 128px; min-height: 84px; padding-block: 6px; font-size: 0.85rem }
  .recap { font-size: 0.95rem }
  .move { min-height: 68px }
}

@container (width < 620px) {
  .controls { grid-template-columns: 1fr 1fr; align-items: stretch; padding: 10px }
  .news { grid-column: 1 / -1; order: 1; min-height: 4.5em; align-items: start; justify-content: space-between }
  .move { min-height: 68px }
  .shared { min-height: 184px }
  .cover .news { flex-direction: column; align-items: stretch; justify-content: space-between; gap: 8px }
}

@media (height < 500px) and (width >= 560px) {
  .controls { grid-template-columns: 1fr; align-items: stretch; gap: 6px; margin-top: 0; padding: 8px }
  .controls:not(.shared) { grid-template-rows: auto auto 1fr }
  .news, .shared .news { order: 1; flex-direction: column; align-items: stretch; justify-content: start; gap: 8px }
  .cover .news { justify-content: space-between }
  .move { min-height: 52px }
}
