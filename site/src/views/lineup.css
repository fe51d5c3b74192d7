.lineup { width: 28rem; background: var(--panel) }
h2 { margin-bottom: 10px; font-size: 1.5rem; font-weight: 800 }
form { display: grid; grid-template-columns: repeat(auto-fill, minmax(9.5rem, 1fr)); align-items: start; gap: 10px 12px }
input, select { width: 100% }
.reason { margin-top: 4px; color: var(--alarm); font-size: 0.85rem; line-height: 1.25 }
footer { grid-column: 1 / -1; display: flex; justify-content: end; gap: 8px }

@variant flat-form {
  .lineup { width: 46rem; padding-block: 14px }
}
