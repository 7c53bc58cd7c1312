.chart .lane { height: 62px; background: #12141c; cursor: crosshair; }
.chart.chosen .lane { background: #191c2a; }
.chart.chosen .row-label { box-shadow: inset 3px 0 var(--primary); }

.row-label i { font-size: 18px; font-style: normal; }
.row-label span { display: grid; min-width: 0; line-height: 1.3; }
.row-label b { overflow: hidden; font-weight: 600; text-overflow: ellipsis; white-space: nowrap; }
.row-label small { color: var(--muted-foreground); font-size: 11.5px; }

.alarm { position: absolute; bottom: 0; background: linear-gradient(#ff6b7012, #ff6b7045); }

.plot { position: absolute; inset: 16px 0 6px; }
.plot > div { position: absolute; }

.price { border-top: 2px solid #c9cdf0; background: linear-gradient(#8b8dff38, #8b8dff0d); }
.plot > .price { bottom: -6px; }
.price.lowest { border-color: #fff; }
.loss { min-height: 3px; background: var(--bad); }
.cost { border-top: 1px dashed var(--bad); }
.hers { border-top: 2px solid var(--viewer); }
.valid { background: repeating-linear-gradient(-45deg, #ff5c9d70 0 3px, #ff5c9d20 3px 6px); }
.legend .carried {
  height: 8px;
  background:
    radial-gradient(circle at 4px 50%, var(--viewer) 3.5px, transparent 4px),
    linear-gradient(var(--viewer), var(--viewer)) center / 100% 2px no-repeat;
}

.untrue { border-bottom: 3px solid var(--doubt); background: #7a4d0c; }

em {
  position: absolute;
  top: -16px;
  left: 2px;
  z-index: 1;
  color: #aeb3cc;
  font-size: 10.5px;
  font-style: normal;
  line-height: 14px;
  text-shadow: 0 0 3px #12141c, 0 0 3px #12141c;
}

.lowest em { color: #fff; font-weight: 700; }
.left-out { opacity: 0; }

.legend {
  display: flex;
  flex-wrap: wrap;
  gap: 2px 18px;
  margin: 0;
  padding: 7px 12px;
  border-top: 1px solid var(--line);
  color: var(--muted-foreground);
  font-size: 12px;
  list-style: none;
}

.legend li { display: flex; gap: 6px; align-items: center; margin: 0; }
.legend i { width: 18px; }
.legend :is(.price, .loss, .valid, .untrue) { height: 9px; }
