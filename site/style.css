@import "stet/look";

@palette { color: #f43f75; gray: cool }

:root {
  --font-size: 14px;
  --radius: 8px;
  --stage: #0d0e14;
  --panel: #171923;
  --raised: #20232f;
  --line: #272a38;
  --bad: #ff6b70;
  --doubt: #ffb547;
  --good: #4fdca0;
  --idle: #b4bacb;
  --viewer: #5cc8ff;
  background: var(--stage);
  font-variant-numeric: tabular-nums;
}

body { background: var(--stage); }

.studio {
  --card: var(--raised);
  --popover: var(--raised);
}

.tint-segment { --tint: #8b8dff; }
.tint-flash { --tint: #f5a524; }
.tint-coupon { --tint: #ff5c9d; }
.tint-gift { --tint: #2fd0c0; }
.tint-boast { --tint: #a9b2c9; }

.panel {
  --background: var(--panel);
  overflow: clip;
  border: 1px solid var(--line);
  border-radius: 12px;
  background: var(--panel);
}
