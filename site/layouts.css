/* Which layout a window gets. Every query about its size is here, under a name, and the other sheets
   write `@variant phone { … }`, which the build turns back into the plain query. There, `a, b` means
   either, and `a:b` means both.

   Each window gets exactly one of four layouts, which is the first of these that it fits.

   sideways  Under 680 high, at least 560 wide, and wider than it's tall. There's no room for the
             panel of moves under the bus, so it goes beside it.
   desktop   At least 1000 wide. The panel is under the bus, and the chart is beside them both.
   tablet    At least 700 wide. There's no room for the chart, so it goes below the window's foot.
   phone     Any other. The chart is below, and the picture is cut down to the five seats.

   The other names are squeezes. Each makes some part smaller, and a window may get several. A sheet
   gives its plain rules, then its layouts, and then its squeezes, with the tighter ones last. */

/* Squeezes by the window's width and height. A sideways window can get these too. */
@custom-variant chart-below (@media (width < 1000px));
@custom-variant slim (@media (width < 700px));
@custom-variant short (@media (height < 740px));
@custom-variant shorter (@media (height < 680px));
@custom-variant shortest (@media (height < 340px));

/* The layouts. `upright` is any but the first. */
@custom-variant sideways (@media ((height < 680px) and (width >= 560px) and (orientation: landscape)));
@custom-variant upright { @variant not-sideways { @slot; } }
@custom-variant desktop { @variant upright:not-chart-below { @slot; } }
@custom-variant tablet { @variant upright:chart-below:not-slim { @slot; } }
@custom-variant phone { @variant upright:slim { @slot; } }

/* The masthead moves its tagline to a second row, then drops it to save height, and then has room
   for the ride's number only under the title. */
@custom-variant tagline-below (@media (width < 940px));
@custom-variant no-tagline { @variant short:chart-below, sideways { @slot; } }
@custom-variant ride-under-title { @variant short { @media (width < 560px) { @slot; } } }

/* The game is as wide as the bus, or sideways as the bus and the panel together. An upright one is
   narrow or wide. A narrow game's plates shrink with it, and its panel is stacked. */
@custom-variant narrow-game { @variant upright { @container (width < 620px) { @slot; } } }
@custom-variant wide-game { @variant upright { @container (width >= 620px) { @slot; } } }

/* The plates and "Watch again" have smaller type. */
@custom-variant small-labels (@container (width < 860px));

/* The panel's words share a row with its buttons, and so get smaller as a wide game narrows. */
@custom-variant tight-moves (@container (620px <= width < 920px));
@custom-variant tight-ending (@container (620px <= width < 760px));
@custom-variant tightest-moves (@container (620px <= width < 720px));

/* Below this height, the group's panel doesn't grow with its news. */
@custom-variant capped-news (@media (height < 844px));

/* The moves give up their hints to the news. Sideways, that happens only in the shortest windows. */
@custom-variant no-hints {
  @variant shortest { @slot; }
  @variant upright { @media (height < 640px) { @slot; } }
}

/* The "Players" form spreads out, so that it needs fewer rows. */
@custom-variant flat-form (@media (height < 500px) and (width >= 560px));
