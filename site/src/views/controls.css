/* style.css sizes the panel, and this sheet arranges what's in it. */
.controls { display: grid }
.news { display: flex; align-self: stretch; gap: 14px; line-height: 1.35 }
#news { max-height: 100%; overflow: hidden auto; overflow-wrap: anywhere }
.recap { font-size: 1.05rem; font-weight: 700 }
.forecast { color: var(--muted-foreground) }
.urgent { color: var(--alarm); font-weight: 700 }

.move {
  flex-direction: column;
  gap: 3px;
  height: auto;
  padding: 6px 10px;
  border: 0;
  background: var(--primary);
  color: var(--primary-foreground);
  line-height: 1.2;
  white-space: normal;
}

.move:hover { filter: brightness(1.12) }
.move strong { display: flex; align-items: center; gap: 6px; font-size: 1rem }
.move small { color: inherit; font-size: 0.76rem; font-weight: 400 }

.uncover {
  display: block;
  flex: none;
  height: auto;
  min-width: 9rem;
  max-width: 100%;
  min-height: 56px;
  overflow: hidden;
  border: 0;
  background: var(--gold);
  color: #2b2118;
  font-size: 1.05rem;
  font-weight: 800;
  text-overflow: ellipsis;
  white-space: nowrap;
}

/* The panel has one of three arrangements. In each, the cover's button is never where a move's
   button was, so a second tap on that misses it. */

/* The news and the two moves are in one row. */
@variant wide-game {
  .controls { grid-template: minmax(0, 1fr) / minmax(0, 1fr) 168px 168px; align-items: center; padding: 10px 10px 10px 18px }
  .news { align-items: center }
  .move { min-height: 80px }
  .shared .news { grid-column: 1 / -1; justify-content: space-between }
  .cover .news { flex-direction: row-reverse; justify-content: start; gap: 18px }
  .uncover { max-width: min(100%, 20rem) }

  @variant short {
    .controls { padding-block: 6px }
    .move { min-height: 68px }
  }

  @variant short, tight-moves {
    .controls { grid-template-columns: minmax(0, 1fr) 150px 128px }
  }

  @variant tightest-moves {
    .controls { grid-template-columns: minmax(0, 1fr) 140px 104px; gap: 6px; padding: 6px 6px 6px 12px }
  }
}

/* The two moves are side by side, over the news. */
@variant narrow-game {
  .controls { grid-template: auto minmax(0, 1fr) / repeat(2, minmax(0, 1fr)); padding: 10px }
  .news { grid-column: 1 / -1; order: 1; align-items: start; justify-content: space-between }
  .move { min-height: 68px }
  .shared { grid-template-rows: minmax(0, 1fr); min-height: 184px }
  .cover .news { flex-direction: column; align-items: stretch; gap: 8px }

  @variant capped-news {
    .shared { height: 184px; min-height: 0 }
  }
}

/* The two moves and the news are in one column. */
@variant sideways {
  .controls { grid-template: auto auto minmax(0, 1fr) / minmax(0, 1fr) }
  .news { order: 1; flex-direction: column; justify-content: start; gap: 8px }
  .move { min-height: 52px }
  .shared { grid-template-rows: minmax(0, 1fr) }
  .cover .news { justify-content: space-between }
}

@variant shorter {
  .controls { padding: 8px }
  .uncover { min-height: 44px }
}

@variant no-hints {
  .move { min-height: 40px }
  .move strong { font-size: 0.9rem }
  .move small { display: none }
}

/* The type gets smaller in steps, and a window gets the last step that applies to it. */
@variant slim {
  .news { line-height: 1.25 }
  .recap { font-size: 1rem }
}

@variant short, tight-moves {
  .controls { font-size: 0.85rem }
  .recap { font-size: 0.95rem }
}

@variant tightest-moves, no-hints {
  .recap { font-size: 0.85rem }
  .move { padding-inline: 4px }
}

@variant tightest-moves {
  .controls { font-size: 0.8rem }
}
