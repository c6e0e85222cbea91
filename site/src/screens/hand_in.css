.hand-in { display: grid; grid-template-columns: minmax(0, 1fr); gap: 0.6rem; justify-self: center; width: min(100%, 32rem); padding: 1rem; border: 1px solid var(--border); border-radius: 8px; background: var(--card); text-align: left; }

form { display: flex; flex-flow: row wrap; gap: 0.6rem; margin: 0; }
label { flex: 1 1 8rem; min-width: 0; }
button { align-self: end; border: 1px solid var(--brass); background: none; color: var(--brass); }

.result-line { font-size: 0.9rem; word-break: break-all; white-space: pre-wrap; user-select: all; }
