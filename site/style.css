@import "stet/look";
@import "tailwindcss/theme";
@import "./layouts.css";

/* Tailwind is here only so that layouts.css can name its queries. None of its styles are used. */
@theme { --*: initial }

@palette { color: #17707a; gray: warm }

:root {
  --radius: 12px;
  --font-heading: ui-rounded, "Trebuchet MS", system-ui, sans-serif;
  --paper: light-dark(#fbf1dc, #14252a);
  --panel: light-dark(#fffcf4, #1d343a);
  --edge: light-dark(#e4d3ae, #32525a);
  --fume: light-dark(#86b016, #b5e02f);
  --alarm: light-dark(#c23a25, #ff8e78);
  --gold: #ffc63d;
  --gold-wash: light-dark(#fff1c4, #453f20);
}

html, body { background: var(--paper) }
:where(.page) :is(h1, h2, p) { margin: 0 }

/* The masthead and the game share the window's height, and only the aside runs on below it. So the
   focus never has to scroll the page. The bus gets the height that the rest leave, and news that
   still doesn't fit scrolls in its own box. Each layout works out these three:

   --height      The window's, but no less than the least in which README.md promises a fit.
   --bus-height  The most that the stage may take. The picture loses sky and road to fit it.
   --bus-shape   How many times wider than that the stage may be. The picture is 1100 units by 540,
                 and about 440 of those have to show, to keep the bus from its sign to its wheels. */
.page {
  --height: max(100dvh, 550px);
  --bus-shape: 2.5;  /* 1100 by 440 */
  --chart-width: 296px;
  --gutter: 16px;
  display: grid;
  grid-template-columns: minmax(0, 1fr) var(--chart-width);
  align-content: start;
  height: var(--height);
  gap: 10px var(--gutter);
  margin-inline: auto;
}

main { container-type: inline-size; justify-self: center; outline: none }

/* If the page is down at the chart when a button takes the focus, it comes all the way up. */
main > .panel button { scroll-margin-top: 200dvh }

aside { display: grid; align-self: start; gap: 10px; padding-bottom: 16px }
.panel { padding: 10px 14px; border: 1px solid var(--edge); border-radius: 16px; background: var(--panel) }
.panel > h2 { font-size: 1rem; font-weight: 800 }

button[aria-disabled="true"] { opacity: 0.5; cursor: default }

/* A notice can stay for as long as the player likes, so it lies over the title and not the game. */
.toasts { --toasts-inset: 2px auto auto 4px; width: max-content; max-width: calc(100% - 8px) }
.toast { margin: 0; padding: 0 0 0 10px; border-radius: 6px; background: var(--gold); color: #2b2118; font-size: 0.8rem; line-height: 1.15 }
.toast button { width: 40px; height: 32px; min-height: 0; margin: 0; color: inherit }

@variant upright {
  main { display: flex; flex-direction: column; width: min(100%, var(--bus-height) * var(--bus-shape)) }
}

/* The page grows wider until the whole picture would fill the height that's usually left for it. */
@variant desktop {
  .page {
    --fullest-rest: 400px;  /* The height of the masthead, the plates and the panel, at their fullest. */
    --usual-rest: 345px;  /* The same, with short names and little news. */
    --picture-shape: 2.04;  /* 1100 by 540 */
    --beside-bus: calc(var(--chart-width) + 3 * var(--gutter));
    --bus-height: calc(var(--height) - var(--fullest-rest));
    grid-template-rows: auto minmax(0, max-content);
    max-width: clamp(1080px, (100dvh - var(--usual-rest)) * var(--picture-shape) + var(--beside-bus), 1560px);
    padding: 10px var(--gutter) 4px;
  }
}

/* From here on, the chart's row has no height, so that it takes none from the game. */
@variant tablet {
  .page {
    --fullest-rest: 410px;  /* As on a desktop, and a little more for the tagline's second row. */
    --bus-height: calc(var(--height) - var(--fullest-rest));
    grid-template-rows: auto minmax(0, max-content) 0;
    padding: 10px var(--gutter) 0;
  }
}

@variant phone {
  .page {
    --bus-height: calc(var(--height) * 0.36);
    --bus-shape: 1.82;  /* 800 by 440, since only the seats show. */
    grid-template-rows: auto minmax(0, max-content) 0;
    padding: 8px 8px 0;
  }
}

/* The bus leaves the plates their full height if it can, and squeezes them before it gets too small. */
@variant sideways {
  .page {
    --height: max(100dvh, 270px);
    --roomy-rest: 188px;  /* The height of the masthead and the plates, with room to spare. */
    --tightest-rest: 130px;  /* The least that they need. */
    --small-bus: 160px;
    --bus-height: clamp(var(--height) - var(--roomy-rest), var(--small-bus), var(--height) - var(--tightest-rest));
    grid-template-rows: auto minmax(0, max(340px, 45vw)) 0;
    max-width: 1560px;
    padding: 2px 8px 0;
  }

  main {
    --panel-width: clamp(200px, 31vw, 270px);
    display: grid;
    grid-template: minmax(0, max-content) 1fr / minmax(0, calc(var(--bus-height) * var(--bus-shape))) minmax(var(--panel-width), 1fr);
    column-gap: 8px;
    margin-bottom: 2px;
    width: 100%;
  }
}

@variant chart-below {
  .page { grid-template-columns: minmax(0, 1fr) }
  aside { grid-template-columns: repeat(auto-fit, minmax(280px, 1fr)); align-items: start }
}

@variant no-tagline {
  .page { row-gap: 4px; padding-top: 2px }
}

/* The game's panel holds either the moves or a ride's ending, and is sized here for both. */
.controls, .outcome { gap: 10px }
.controls h2, .outcome h2 { font-size: 1.35rem; font-weight: 800 }

@variant upright {
  .controls, .outcome { min-height: 104px; margin-top: 10px }
}

@variant sideways {
  .controls, .outcome { grid-area: 1 / 2 / span 2; contain: size }
  .controls { min-height: 0 }
  .outcome { min-height: 84px }
}

@variant upright:short {
  .controls, .outcome { min-height: 84px }
}

@variant upright:shorter {
  .controls, .outcome { margin-top: 4px }
}

@variant shorter {
  .controls, .outcome { gap: 6px }
  .controls h2, .outcome h2 { font-size: 1.1rem }
}
