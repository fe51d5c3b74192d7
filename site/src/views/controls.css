.controls {
  display: grid;
  grid-template: minmax(0, 1fr) / minmax(0, 1fr) 168px 168px;
  align-items: center;
  gap: 10px;
  min-height: 104px;
  margin-top: 10px;
  padding: 10px 10px 10px 18px;
}

.news { display: flex; align-items: center; align-self: stretch; gap: 14px; line-height: 1.35 }
#news { max-height: 100%; overflow: hidden auto; overflow-wrap: anywhere }
.recap { font-size: 1.05rem; font-weight: 700 }
.forecast { color: var(--muted-foreground) }
.urgent { color: var(--alarm); font-weight: 700 }

.move {
  flex-direction: column;
  gap: 3px;
  height: auto;
  min-height: 80px;
  padding: 6px 10px;
  border: 0;
  background: var(--primary);
  color: var(--primary-foreground);
  line-height: 1.2;
  white-space: normal;
}

.move:hover { filter: brightness(1.12) }
.move strong { display: flex; align-items: center; gap: 6px; font-size: 1rem }
.move small { color: inherit; font-size: 0.76rem; font-weight: 400 }

/* The cover's button is never where a move's button was, so a second tap on that misses it. */
.shared .news { grid-column: 1 / -1; justify-content: space-between }
.cover .news { flex-direction: row-reverse; justify-content: start; gap: 18px }
h2 { font-size: 1.35rem; font-weight: 800 }

.uncover {
  display: block;
  flex: none;
  height: auto;
  min-width: 9rem;
  max-width: min(100%, 20rem);
  min-height: 56px;
  overflow: hidden;
  border: 0;
  background: var(--gold);
  color: #2b2118;
  font-size: 1.05rem;
  font-weight: 800;
  text-overflow: ellipsis;
  white-space: nowrap;
}

@media (width < 700px) {
  .recap { font-size: 1rem }
  .news { line-height: 1.25 }
}

@media (height < 740px) {
  .controls { grid-template-columns: minmax(0, 1fr) 150px 128px; min-height: 84px; padding-block: 6px; font-size: 0.85rem }
  .recap { font-size: 0.95rem }
  .move { min-height: 68px }
}

/* Beside the moves, the news needs smaller type in a narrower panel. */
@container (620px <= width < 920px) {
  .controls { grid-template-columns: minmax(0, 1fr) 150px 128px; font-size: 0.85rem }
  .recap { font-size: 0.95rem }
}

@container (620px <= width < 720px) {
  .controls { grid-template-columns: minmax(0, 1fr) 140px 104px; gap: 6px; padding: 6px 6px 6px 12px; font-size: 0.8rem }
  .recap { font-size: 0.85rem }
  .move { padding-inline: 4px }
}

@container (width < 620px) {
  .controls { grid-template: auto minmax(0, 1fr) / repeat(2, minmax(0, 1fr)); align-items: stretch; padding: 10px }
  .news { grid-column: 1 / -1; order: 1; align-items: start; justify-content: space-between }
  .move { min-height: 68px }
  .shared { grid-template-rows: minmax(0, 1fr); min-height: 184px }
  .cover .news { flex-direction: column; align-items: stretch; justify-content: space-between; gap: 8px }
  .uncover { max-width: 100% }
}

@media (height < 844px) {
  @container (width < 620px) {
    .shared { height: 184px; min-height: 0 }
  }
}

@media (height < 680px) {
  .controls { gap: 6px; margin-top: 4px; padding: 8px }
  h2 { font-size: 1.1rem }
  .uncover { min-height: 44px }
}

@media (height < 680px) and (width >= 560px) and (orientation: landscape) {
  .controls { grid-template: auto auto minmax(0, 1fr) / minmax(0, 1fr); align-items: stretch; min-height: 0; margin-top: 0 }
  .shared { grid-template-rows: minmax(0, 1fr); height: auto }
  .news, .shared .news { order: 1; flex-direction: column; align-items: stretch; justify-content: start; gap: 8px }
  .cover .news { justify-content: space-between }
  .move { min-height: 52px }
  .uncover { max-width: 100% }
}

/* In the shortest windows, the moves give up their hints to the news. */
@media (height < 340px), (height < 640px) and (orientation: portrait), (height < 640px) and (width < 560px) {
  .move { min-height: 40px; padding-inline: 4px }
  .move strong { font-size: 0.9rem }
  .move small { display: none }
  .recap { font-size: 0.85rem }
}
