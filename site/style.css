@import "stet/look";

@palette { color: #17707a; gray: warm }

:root {
  --radius: 12px;
  --font-heading: ui-rounded, "Trebuchet MS", system-ui, sans-serif;
  --paper: light-dark(#fbf1dc, #14252a);
  --panel: light-dark(#fffcf4, #1d343a);
  --edge: light-dark(#e4d3ae, #32525a);
  --fume: light-dark(#86b016, #b5e02f);
  --alarm: light-dark(#c23a25, #ff8e78);
  --gold: #ffc63d;
  --gold-wash: light-dark(#fff1c4, #453f20);
}

html, body { background: var(--paper) }
:where(.page) :is(h1, h2, p) { margin: 0 }

/* The masthead and the game share the window's height, and only the aside runs on below it. So the
   focus never has to scroll the page. The bus gets the height that the plates and the fullest panel
   leave, and news that still doesn't fit scrolls in its own box. */
.page {
  --height: max(100dvh, 550px);
  --bus-height: calc(var(--height) - 400px);
  display: grid;
  grid-template: auto minmax(0, max-content) / minmax(0, 1fr) 296px;
  align-content: start;
  height: var(--height);
  gap: 10px 16px;
  max-width: clamp(1080px, (100dvh - 345px) * 2.04 + 344px, 1560px);
  margin-inline: auto;
  padding: 10px 16px 4px;
}

main {
  container-type: inline-size;
  display: flex;
  flex-direction: column;
  justify-self: center;
  width: min(100%, var(--bus-height) * 2.5);
  outline: none;
}

/* If the player is down at the chart when a button takes the focus, the page comes all the way up. */
main > .panel button { scroll-margin-top: 200dvh }

aside { display: grid; align-self: start; gap: 10px; padding-bottom: 16px }
.panel { padding: 10px 14px; border: 1px solid var(--edge); border-radius: 16px; background: var(--panel) }
.panel > h2 { font-size: 1rem; font-weight: 800 }

button[aria-disabled="true"] { opacity: 0.5; cursor: default }

/* A notice can stay for as long as the player likes, so it lies over the title and not the game. */
.toasts { --toasts-inset: 2px auto auto 4px; width: max-content; max-width: calc(100% - 8px) }
.toast { margin: 0; padding: 0 0 0 10px; border-radius: 6px; background: var(--gold); color: #2b2118; font-size: 0.8rem; line-height: 1.15 }
.toast button { width: 40px; height: 32px; min-height: 0; margin: 0; color: inherit }

@media (width < 1000px) {
  .page {
    --bus-height: calc(var(--height) - 410px);
    grid-template: auto minmax(0, max-content) 0 / minmax(0, 1fr);
    padding-bottom: 0;
  }

  aside { grid-template-columns: repeat(auto-fit, minmax(280px, 1fr)); align-items: start }
}

@media (width < 700px) {
  .page { --bus-height: calc(var(--height) * 0.36); padding: 8px 8px 0 }
  main { width: min(100%, var(--bus-height) * 1.82) }
}

@media (height < 740px) and (width < 1000px) {
  .page { row-gap: 4px; padding-top: 2px }
}

/* In a window that's short and wide, the moves go beside the bus. */
@media (height < 680px) and (width >= 560px) and (orientation: landscape) {
  .page {
    --height: max(100dvh, 270px);
    --bus-height: clamp(var(--height) - 188px, 160px, var(--height) - 130px);
    grid-template-rows: auto minmax(0, max(340px, 45vw)) 0;
    max-width: 1560px;
    row-gap: 4px;
    padding: 2px 8px 0;
  }

  main {
    display: grid;
    grid-template: minmax(0, max-content) 1fr / minmax(0, calc(var(--bus-height) * 2.5)) minmax(clamp(200px, 31vw, 270px), 1fr);
    column-gap: 8px;
    margin-bottom: 2px;
    width: 100%;
  }

  main > .panel { grid-area: 1 / 2 / span 2; contain: size }
}
