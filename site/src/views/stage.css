.stage { overflow: hidden; border-radius: 16px 16px 0 0; background: #4a4550 }
canvas { display: block; width: 100%; aspect-ratio: 1100 / 540 }
.aiming { cursor: pointer }

/* A short window does without most of the sky and the road. */
@media (height < 740px) {
  .picture { margin-block: -3.6% -1.8% }
}

/* A phone shows only the 800 units that the seats take up. */
@media (width < 700px) {
  .picture { width: 137.5%; margin-left: -18.75% }
}

/* Sideways, it shows the whole bus and little else. */
@media (height < 500px) and (width >= 560px) {
  .picture { width: auto; margin: -4% 0 -5% }
}
