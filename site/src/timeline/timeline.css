.scroller { overflow-x: auto; }

.sheet {
  --label-width: 164px;
  --row-height: 26px;
  position: relative;
  min-width: calc(var(--label-width) + var(--minutes) * 7px);
  user-select: none;
}

/* The rows of every file in this folder line up by these three classes. */
.sheet :global(.timeline-row) {
  display: grid;
  grid-template-columns: var(--label-width) minmax(0, 1fr);
  border-top: 1px solid var(--line);
}

.sheet :global(.row-label) {
  position: sticky;
  left: 0;
  z-index: 4;
  display: flex;
  gap: 7px;
  align-items: center;
  padding-inline: 12px 4px;
  border-right: 1px solid var(--line);
  background: var(--panel);
  font-size: 13px;
}

.sheet :global(.lane) { position: relative; }

.track .row-label > :global(svg) { color: var(--tint); }
.add { flex: none; width: 26px; height: 26px; min-height: 0; margin-inline-start: auto; }
.track .lane { height: calc(var(--rows) * var(--row-height) + 5px); }

.first-steps { padding: 28px 16px; border-top: 1px solid var(--line); text-align: center; }
.first-steps p { margin: 0 0 12px; color: var(--muted-foreground); }

@media (max-width: 640px) {
  .sheet { --label-width: 72px; }
  .sheet :global(.row-label > span) { display: none; }
}
