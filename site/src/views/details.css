.details { height: 100%; overflow-y: auto; outline: none; background: var(--card); }
.topics { padding: 0 16px 12px; }
.topic { display: grid; gap: 8px; margin: 0; padding: 10px 0 0; }

.topic :global(.roster button) { display: flex; align-items: baseline; justify-content: space-between; gap: 8px; width: 100%; padding: 3px 6px; border-radius: 6px; color: var(--actor, inherit); font-weight: 600; }
.topic :global(.roster button:hover) { background: var(--accent); }
.topic :global(.roster small) { font-weight: 400; }
.topic :global(.catalog) { display: grid; grid-template-columns: repeat(3, 1fr); gap: 5px; }
.topic :global(.catalog button) { justify-content: start; padding-inline: 6px; }
.topic :global(.one-line) { display: grid; grid-template-columns: minmax(0, 1fr) auto; gap: 6px; }
