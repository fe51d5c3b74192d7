.help { width: 46rem; background: var(--panel); line-height: 1.4 }
h2 { font-size: 1.5rem; font-weight: 800; outline: none }
h3 { margin: 14px 0 3px; font-size: 1rem; font-weight: 800 }

.moves { display: grid; grid-template-columns: repeat(auto-fit, minmax(11rem, 1fr)); gap: 8px; margin: 6px 0 0 }
.moves div { display: block; padding: 8px 12px; border-radius: 10px; background: var(--paper) }
dt { color: var(--primary-text); font-weight: 800 }
dd { margin: 0 }

ul { columns: 16rem; margin: 4px 0 10px; padding: 0; list-style: none }
li { margin: 0 }
.more { margin-block: 6px 10px }
footer { display: flex; justify-content: end; margin-top: 10px }
