/* If the picture is too tall for it, the sky and the road are cut off. */
.stage {
  position: relative;
  display: flex;
  flex: none;
  flex-direction: column;
  overflow: hidden;
  border-radius: 16px 16px 0 0;
  background: #4a4550;
}

canvas { display: block; width: 100%; aspect-ratio: 1100 / 540 }
.aiming { cursor: pointer }

/* It's on the roof, so it takes no room from the moves. */
.again {
  position: absolute;
  top: 8px;
  right: 8px;
  min-height: 32px;
  background: var(--panel);
  box-shadow: 0 1px 4px #0005;
  font-weight: 700;
}

.again:hover { background: var(--gold-wash) }

@variant upright {
  .stage { justify-content: center; max-height: var(--bus-height) }
}

/* A phone shows only the 800 units that the seats take up. */
@variant phone {
  .picture { width: 137.5%; margin-left: -18.75% }
}

/* Beside the moves, it shows the whole bus, and the plates cover as much of the road as they need. */
@variant sideways {
  .stage { justify-content: start }
  .picture { margin-top: -4% }
}

@variant small-labels {
  .again { top: 4px; right: 4px; padding-inline: 8px; font-size: 0.75rem }
  .again :global(svg) { display: none }
}

/* A short phone does without most of the sky and the road. */
@variant phone:short {
  .stage { max-height: min(var(--bus-height), 60cqw) }
}

/* With so little sky, a taller button would cover what the conductor says at an ending. */
@variant slim:short {
  .again { top: 2px; height: 24px; min-height: 0; padding-block: 0 }
}
