/* The padding is the 150 units at each end of the bus, which puts each plate under its seat. */
.plates {
  display: grid;
  grid-template-columns: repeat(5, minmax(0, 1fr));
  margin: 0;
  padding: 2px 13.636% 10px;
  border-radius: 0 0 16px 16px;
  background: #4a4550;
  list-style: none;
  direction: ltr;
}

.plate {
  position: relative;
  display: flex;
  flex-direction: column;
  gap: 4px;
  margin: 0 3px;
  padding: 7px 8px 8px;
  border-radius: 10px;
  background: var(--panel);
  font-size: 0.75rem;
  line-height: 1.25;
}

.mine { background: var(--gold-wash); box-shadow: 0 0 0 2px var(--gold) }
h2 { max-height: 3lh; overflow: clip; overflow-clip-margin: 2px; font-size: 0.95rem; font-weight: 800; line-height: 1.1; text-align: center; overflow-wrap: anywhere }
.deed { color: var(--muted-foreground); text-align: center }

.gauge { display: grid; grid-template-columns: 1fr auto; gap: 1px; font-variant-numeric: tabular-nums }
.track { grid-column: 1 / -1; height: 6px; overflow: hidden; border-radius: 3px; background: var(--edge) }
.track div { height: 100%; border-radius: 3px; background: var(--fume); transition: width 0.5s }
.suspicion .track div { background: light-dark(#56659c, #8fa0d0) }
.suspect .suspicion { color: var(--alarm); font-weight: 800 }
.suspect .suspicion .track div { background: var(--alarm) }

button, .holding, .no-swap { min-height: 32px; margin-top: auto; font-weight: 700 }
button { padding: 0; border: 0; background: var(--primary); color: var(--primary-foreground) }
button:hover { filter: brightness(1.12) }
.holding { display: grid; place-items: center; font-size: 0.85rem; text-transform: capitalize }
.suspicion { margin-bottom: 3px }

@variant phone {
  .plates { padding: 2px 0 6px }
}

@variant narrow-game {
  .plate { margin: 0 2px; padding: 6px 3px 4px; font-size: min(2.7cqw, 0.7rem) }
  h2 { font-size: min(3.1cqw, 0.85rem) }
  .deed { min-height: 2.5em }
  .holding { font-size: min(2.5cqw, 0.7rem) }
  button, .holding, .no-swap { min-height: 42px }
  button { gap: 2px; font-size: min(3.7cqw, 0.75rem) }
}

/* Here the plates shrink with their own row, which is only part of the game's width. */
@variant sideways {
  .plates { container-type: inline-size; align-content: start; padding: 0 13.636% 4px }
  .plate { gap: 2px; margin: 0 1px; padding: 4px 3px 3px; font-size: min(2.6cqw, 0.7rem) }
  h2 { font-size: min(3cqw, 0.85rem) }
  .deed { min-height: 0; margin-inline: -3px; font-size: min(2.5cqw, 0.7rem) }
  .track { height: 4px }
  .holding { font-size: min(2.5cqw, 0.7rem) }
  button, .holding, .no-swap { min-height: 38px }
  button { gap: 2px; font-size: min(3.4cqw, 0.75rem) }
}

@variant wide-game:small-labels {
  .plate { padding-inline: 5px; font-size: 0.7rem }
  h2 { font-size: 0.85rem }
  .holding { font-size: 0.75rem }
}

@variant shortest {
  .plates { padding-bottom: 2px }
  .plate { gap: 1px; padding-block: 2px; line-height: 1.15 }
  .track { height: 3px }
  .suspicion { margin-bottom: 1px }
  button, .holding, .no-swap { height: 32px; min-height: 32px }
}
