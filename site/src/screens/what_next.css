.what-next { display: grid; gap: 0.75rem; justify-items: center; margin-bottom: -1.5rem; text-align: center; }
.buttons { display: flex; flex-wrap: wrap; gap: 1rem; justify-content: center; }

.share {
  min-height: 3.1rem;
  padding-inline: 1.75rem;
  border: 1px solid var(--brass);
  border-radius: 2rem;
  background: none;
  color: var(--brass);
  font-size: 1.05rem;

  &:hover { background: var(--muted); }
}

.note { min-height: 1.5em; }
.address { overflow-wrap: anywhere; user-select: all; }
