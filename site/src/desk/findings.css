.topic-loss { --tone: var(--bad); }
.topic-false_claim { --tone: var(--doubt); }
.topic-idle_flash { --tone: var(--idle); }
.topic-true_claim, .clear { --tone: var(--good); }

.note { display: flex; gap: 8px; align-items: center; margin: 0 0 16px; color: var(--muted-foreground); }
.topic + .topic { margin-top: 18px; }
h2 { margin: 0 0 8px; color: var(--tone); font-size: 12px; letter-spacing: 0.06em; text-transform: uppercase; }
ul { display: grid; gap: 8px; margin: 0; padding: 0; list-style: none; }
.all-clear { display: flex; gap: 8px; align-items: center; margin: 0; color: var(--good); }

.finding {
  display: grid;
  grid-template-columns: auto minmax(0, 1fr) auto;
  gap: 7px 16px;
  align-items: baseline;
  margin: 0;
  padding: 10px 12px 10px 16px;
  border-radius: 8px;
  background: var(--raised);
  box-shadow: inset 3px 0 var(--tone);
  overflow-wrap: anywhere;
}

h3 { margin: 0; font-size: 14px; }
time { margin-inline-start: 4px; color: var(--tone); white-space: nowrap; }
.finding p { margin: 0; }
.finding .route { grid-column: 1 / 3; }
.finding .replay { grid-area: 1 / 3 / 3; align-self: center; }
.replay { white-space: nowrap; }

.route { display: flex; flex-wrap: wrap; gap: 4px 18px; margin: 0; padding: 0; font-size: 12px; list-style: none; }
.route li { position: relative; margin: 0; padding: 1px 8px; border-radius: 10px; background: #ff5c9d22; color: #ffb3d1; }
.route li:first-child { background: #5cc8ff22; color: #a5e0ff; }
.route li:last-child { background: #ffffff1c; color: #fff; font-weight: 600; }
.route li:not(:last-child)::after { content: "›" / ""; position: absolute; right: -11px; color: var(--muted-foreground); }

.tally { display: flex; flex-wrap: wrap; gap: 6px; }

.tally span {
  padding: 3px 11px;
  border-radius: 14px;
  background: color-mix(in srgb, var(--tone) 15%, transparent);
  color: var(--tone);
  font-size: 13px;
  font-weight: 600;
}

@media (max-width: 1200px) {
  .finding { grid-template-columns: minmax(0, 1fr); }
  .finding :is(.route, .replay) { grid-area: auto; justify-self: start; }
}
