.stage { position: relative; overflow: hidden; border-radius: 16px 16px 0 0; background: #4a4550 }
canvas { display: block; width: 100%; aspect-ratio: 1100 / 540 }
.aiming { cursor: pointer }

/* It's on the roof, so it takes no room from the moves, and a late tap on Skip misses it. */
.again {
  position: absolute;
  top: 8px;
  right: 8px;
  min-height: 32px;
  background: var(--panel);
  box-shadow: 0 1px 4px #0005;
  font-weight: 700;
}

.again:hover { background: var(--gold-wash) }

@container (width < 860px) {
  .again { top: 4px; right: 4px; padding-inline: 8px; font-size: 0.75rem }
  .again :global(svg) { display: none }
}

/* A short window does without most of the sky and the road. */
@media (height < 740px) {
  .picture { margin-block: -3.6% -1.8% }
}

/* On a short phone, a taller button would cover what the conductor says at an ending. */
@media (height < 740px) and (width < 700px) {
  .again { top: 2px; height: 24px; min-height: 0; padding-block: 0 }
}

/* A phone shows only the 800 units that the seats take up. */
@media (width < 700px) {
  .picture { width: 137.5%; margin-left: -18.75% }
}

/* Sideways, it shows the whole bus and little else. */
@media (height < 500px) and (width >= 560px) {
  .picture { width: auto; margin: -4% 0 -5% }
}
