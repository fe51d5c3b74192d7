@import "stet/look";

@palette { color: #17707a; gray: warm }

:root {
  --radius: 12px;
  --font-heading: ui-rounded, "Trebuchet MS", system-ui, sans-serif;
  --paper: light-dark(#fbf1dc, #14252a);
  --panel: light-dark(#fffcf4, #1d343a);
  --edge: light-dark(#e4d3ae, #32525a);
  --fume: light-dark(#86b016, #b5e02f);
  --alarm: light-dark(#c23a25, #ff8e78);
  --gold: #ffc63d;
  --gold-wash: light-dark(#fff1c4, #453f20);
}

html, body { background: var(--paper) }
:where(.page) :is(h1, h2, p) { margin: 0 }

/* The page narrows in a short window, so that the bus and its buttons fit without scrolling. */
.page {
  display: grid;
  grid-template-columns: minmax(0, 1fr) 296px;
  gap: 10px 16px;
  max-width: clamp(1080px, (100dvh - 345px) * 2.04 + 344px, 1560px);
  margin-inline: auto;
  padding: 10px 16px 16px;
}

main { container-type: inline-size; outline: none }
aside { display: grid; align-content: start; gap: 10px }
.panel { padding: 10px 14px; border: 1px solid var(--edge); border-radius: 16px; background: var(--panel) }
.panel > h2 { font-size: 1rem; font-weight: 800 }

button[aria-disabled="true"] { opacity: 0.5; cursor: default }

@media (width < 1000px) {
  .page { grid-template-columns: minmax(0, 1fr) }
  aside { grid-template-columns: repeat(auto-fit, minmax(280px, 1fr)); align-items: start }
}

@media (width < 700px) {
  .page { padding: 8px 8px 16px }
}

/* On a phone that's sideways, the moves go beside the bus, which gets the height that's left over. */
@media (height < 500px) and (width >= 560px) {
  .page { gap: 4px 16px; padding: 2px 8px 16px }

  main {
    display: grid;
    grid-template-columns: minmax(0, max((100dvh - 178px) * 2.5, 380px)) minmax(200px, 1fr);
    grid-template-rows: auto 1fr;
    column-gap: 8px;
    margin-bottom: 6px;
  }

  main > .panel { grid-area: 1 / 2 / span 2 }
}
