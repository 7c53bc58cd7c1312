.studio { max-width: 1800px; margin-inline: auto; padding: 0 20px 32px; background: none; }

main {
  display: grid;
  grid-template: "timeline phone" auto "desk phone" 1fr / minmax(0, 1fr) 332px;
  gap: 14px 20px;
  align-items: start;
}

.timeline { grid-area: timeline; }
.desk { grid-area: desk; padding: 2px 16px 16px; }
.desk :global([role="tabpanel"]) { padding-top: 14px; }
aside { position: sticky; top: 12px; grid-area: phone; }

@media (max-width: 960px) {
  .studio { padding-inline: 10px; }
  main { grid-template: "timeline" "phone" "desk" / minmax(0, 1fr); }
  aside { position: static; justify-self: center; width: min(100%, 350px); }
}

.alert { margin: 0 0 12px; }
