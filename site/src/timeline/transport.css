.transport, .viewer {
  display: flex;
  flex-wrap: wrap;
  gap: 6px;
  align-items: center;
}

.transport { padding: 8px 12px; }
.transport > .primary { border-radius: 50%; }
.clock { margin-inline: 6px auto; font-size: 22px; font-weight: 700; }
.hint { margin-inline-end: auto; color: var(--muted-foreground); font-size: 12.5px; }
.joined { margin-inline-end: 4px; color: var(--muted-foreground); font-size: 13px; }
.joined b { color: var(--viewer); }

@media (max-width: 1340px) {
  .hint { display: none; }
}
