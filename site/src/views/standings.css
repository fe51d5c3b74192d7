.ranking { margin: 4px -6px 0; padding: 0; list-style: none }

li {
  display: grid;
  grid-template-columns: 20px 1fr auto;
  align-items: center;
  column-gap: 6px;
  margin: 0;
  padding: 3px 8px;
  border-radius: 9px;
  line-height: 1.2;
}

.mine { background: var(--gold-wash) }
.place { grid-row: span 2; color: var(--muted-foreground); font-weight: 700 }
.who { font-size: 0.9rem; font-weight: 700 }
small { grid-area: 2 / 2; color: var(--muted-foreground); font-size: 0.74rem }
b { grid-area: 1 / 3 / span 2; font-size: 1.1rem; font-variant-numeric: tabular-nums }
