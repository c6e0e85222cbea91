.kitchens { display: grid; gap: 1rem; }

.kitchens :global([role="tablist"]) {
  display: grid;
  grid-template-columns: repeat(4, minmax(0, 1fr));
  gap: clamp(0.4rem, 1.2vw, 1rem);
  max-width: 47.5rem;
  border: 0;
  box-shadow: none;
  overflow: visible;
}

.kitchens :global([role="tab"]) {
  display: grid;
  gap: 0.25rem;
  height: auto;
  margin: 0;
  padding: 4px;
  border: 1px solid var(--border);
  border-radius: 6px;
  box-shadow: none;
  background: var(--card);
}

.kitchens :global([role="tab"][aria-selected="true"]) { border-color: var(--brass); background: var(--brass); color: #241a05; }
.kitchens :global([role="tabpanel"]) { margin: 0; padding: 0; }

.kitchen { display: grid; grid-template-columns: minmax(0, 1fr) 18.5rem; gap: 1.25rem 2rem; }

figure { margin: 0; }
figure > :global(svg) { border: 4px solid var(--brass); }
figcaption { display: flex; flex-wrap: wrap; gap: 0.3rem 1.5rem; margin-top: 0.7rem; color: var(--muted-foreground); font-size: 0.88rem; }

.key { display: flex; gap: 0.5rem; align-items: center; }
.key::before { content: ""; width: 1.3rem; height: 0.9rem; }
.key-shown::before { border: 2px solid #ffd76e; }
.key-answer::before { border: 1.5px dashed #fff; }
.key-imagined::before { background: repeating-linear-gradient(-45deg, #f0287f 0 2px, #f9a5c9 2px 5px); }
.key-lost::before { background: repeating-linear-gradient(45deg, #0b8bf0 0 2px, #9dd1f9 2px 5px); }

.facts { display: grid; gap: 0.75rem; align-content: start; }
h2 { font-size: 1.7rem; }
.shares { font-size: 1.1rem; }
.named { color: var(--muted-foreground); }

.edges { margin: 0; padding: 0; border-bottom: 1px solid var(--border); list-style: none; }
.edges li { display: grid; grid-template-columns: 1fr auto; margin: 0; padding: 0.55rem 0; border-top: 1px solid var(--border); }
.edges small { grid-column: 1 / -1; color: var(--muted-foreground); }
.edges b { white-space: nowrap; }

@media (max-width: 860px) { .kitchen { grid-template-columns: minmax(0, 1fr); } }
