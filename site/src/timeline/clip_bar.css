/* A coupon's stripes show after its drop, for as long as someone can still hold it. */
.clip {
  position: absolute;
  top: calc(var(--row) * var(--row-height) + 4px);
  height: calc(var(--row-height) - 3px);
  min-height: 0;
  min-width: 0;
  padding: 0;
  border-radius: 5px;
  background: repeating-linear-gradient(
    -45deg,
    color-mix(in srgb, var(--tint) 20%, transparent) 0 4px,
    color-mix(in srgb, var(--tint) 8%, transparent) 4px 8px
  );
  color: #fff;
  text-align: start;
  cursor: grab;
}

.clip:hover, .lifted { filter: brightness(1.2); }
.lifted { z-index: 5; cursor: grabbing; }

.body {
  position: absolute;
  inset: 0 auto 0 0;
  overflow: hidden;
  border-radius: 5px;
  background: color-mix(in srgb, var(--tint) 42%, var(--panel));
  box-shadow: inset 0 0 0 1px var(--tint), 0 0 0 1px var(--panel);
}

/* A flash price that does nothing is hollow and dashed, so it doesn't differ by color alone. */
.no-effect { --tint: var(--idle); color: var(--idle); }
.no-effect .body { outline: 1px dashed var(--tint); outline-offset: -1px; background: var(--panel); box-shadow: none; }

/* A caption may cross its bar's edge, so it has a dark halo. */
.caption {
  position: absolute;
  inset-block: 0;
  width: max-content;
  overflow: hidden;
  font-size: 12px;
  font-weight: 600;
  line-height: calc(var(--row-height) - 3px);
  text-overflow: ellipsis;
  text-shadow: 0 0 2px var(--panel), 0 0 3px var(--panel);
  white-space: nowrap;
  pointer-events: none;
}

.words { padding-inline: 7px 3px; }

.verdict { position: absolute; inset-block: 0; border-bottom: 3px solid var(--good); background: #1d4d3d; }
.verdict.is-false { border-color: var(--doubt); background: repeating-linear-gradient(45deg, #7a4d0c 0 4px, #5c3a0b 4px 8px); }

.trail { position: absolute; bottom: 0; height: 2px; background: var(--viewer); pointer-events: none; }

.trail::before {
  content: "";
  position: absolute;
  inset: -3px auto auto -4px;
  width: 8px;
  height: 8px;
  border-radius: 50%;
  background: var(--viewer);
  box-shadow: 0 0 0 1.5px var(--panel);
}

.edge { position: absolute; inset-block: 0; width: min(7px, 30%); cursor: ew-resize; }
.at-start { left: 0; }
.at-end { right: 0; }
.edge:hover { background: #fff8; }

.readout {
  position: absolute;
  bottom: calc(100% + 3px);
  left: 0;
  padding: 0 6px;
  border-radius: 4px;
  background: #fff;
  color: var(--stage);
  font-size: 11px;
  font-weight: 700;
  white-space: nowrap;
}
