.lane { z-index: 3; container-type: inline-size; }
.ruler { --mark: #fff; height: 30px; }
.arrival { --mark: var(--viewer); height: 26px; }

.round-time {
  position: absolute;
  bottom: 0;
  padding: 0 0 5px 4px;
  border-left: 1px solid var(--border);
  color: var(--muted-foreground);
  font-size: 11px;
}

/* The thumb is one minute wide, so each value lies over its own minute. */
input {
  position: absolute;
  inset: 0;
  width: 100%;
  height: 100%;
  min-height: 0;
  margin: 0;
  padding: 0;
  opacity: 0;
  cursor: ew-resize;
  appearance: none;
  touch-action: pan-y;
}

input::-webkit-slider-thumb { width: calc(100cqw / var(--minutes)); height: 26px; border: 0; appearance: none; }
input::-moz-range-thumb { width: calc(100cqw / var(--minutes)); height: 26px; border: 0; }

.flag {
  position: absolute;
  top: 50%;
  left: clamp(0px, var(--at) + 50% / var(--minutes) - 22px, 100% - 44px);
  width: 44px;
  border-radius: 5px;
  background: var(--mark);
  color: var(--stage);
  font-size: 11px;
  font-weight: 700;
  line-height: 19px;
  text-align: center;
  translate: 0 -50%;
  pointer-events: none;
}

input:focus-visible + .flag { outline: 2px solid var(--mark); outline-offset: 2px; }

.watching {
  position: absolute;
  top: 12px;
  right: 0;
  height: 2px;
  background: color-mix(in srgb, var(--viewer) 50%, transparent);
}

.overlay {
  position: absolute;
  inset: 20px 0 0 var(--label-width);
  z-index: 2;
  pointer-events: none;
}

.unseen {
  position: absolute;
  inset: 12px auto 0 0;
  background: color-mix(in srgb, var(--stage) 50%, transparent);
  box-shadow: 1px 0 var(--viewer);
}

#playhead {
  position: absolute;
  inset-block: 0;
  width: calc(100% / var(--minutes));
  background: linear-gradient(#fff, #fff) center / 1.5px 100% no-repeat, #ffffff14;
}
