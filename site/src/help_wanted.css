ol { display: flex; gap: 0.35rem; margin: 0; padding: 0; list-style: none; overflow-x: auto }
li { position: relative; display: flex; flex: 1; flex-direction: column; justify-content: end; max-width: 4rem; text-align: center }
b { margin-bottom: 2px; font-size: 0.85rem }

.pancake { height: 8px; margin-inline: 10%; border-top: 3px solid #d9933a; border-radius: 5px; background: #f6cf86 }
.pancake:nth-child(3n) { translate: 2px }
.pancake:nth-child(4n + 1) { translate: -1px }

/* The line above each hour is its plate. */
small { padding-top: 0.2rem; border-top: 3px solid #8fb8d8; border-radius: 2px; color: var(--muted-foreground) }

.below-minimum { color: var(--destructive) }
li.below-minimum small { border-color: currentColor; color: inherit; font-weight: 600 }
p.below-minimum { margin-block: 0.25rem }
