.coupon-rules { display: grid; grid-template-columns: repeat(auto-fit, minmax(min(100%, 300px), 1fr)); gap: 20px 40px; }
h2 { margin: 0 0 4px; font-size: 15px; }
p { margin: 0 0 12px; color: var(--muted-foreground); font-size: 13px; }
.kind small { margin-inline-start: 6px; color: var(--muted-foreground); }
.pairs { display: grid; grid-template-columns: repeat(auto-fit, minmax(180px, 1fr)); gap: 14px; }
