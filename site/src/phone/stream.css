.stream {
  position: relative;
  flex: none;
  height: 200px;
  background:
    radial-gradient(circle at 50% 45%, #ffffff55, transparent 42%),
    linear-gradient(150deg, hsl(var(--hue) 70% 42%), hsl(calc(var(--hue) + 50) 65% 22%));
  color: #fff;
}

.top { display: flex; gap: 8px; align-items: center; padding: 14px 18px 0; font-size: 12px; font-weight: 600; }
.live { padding: 1px 6px; border-radius: 4px; background: #e11d48; font-size: 10px; letter-spacing: 0.08em; }
.title { flex: 1; overflow: hidden; text-overflow: ellipsis; white-space: nowrap; }

.star {
  position: absolute;
  inset: 38px 0 auto;
  font-size: 80px;
  line-height: 1.25;
  text-align: center;
  filter: drop-shadow(0 10px 12px #0007);
}

.bubbles {
  position: absolute;
  inset: auto 10px 24px;
  display: grid;
  gap: 4px;
  justify-items: start;
  max-height: 138px;
  overflow-y: auto;
  overflow-wrap: anywhere;
  scrollbar-width: thin;
}

.bubbles p { margin: 0; padding: 4px 10px; border-radius: 13px; font-size: 12px; }
.drop { background: #fff; color: #b3124a; font-weight: 700; }
.says { background: #000a; }
.says b { font-size: 11px; letter-spacing: 0.04em; text-transform: uppercase; }
.true { color: var(--good); }
.false { color: var(--doubt); }

@media (prefers-reduced-motion: no-preference) {
  .star, .bubbles p { animation: pop 250ms ease-out; }
}

@keyframes pop { from { opacity: 0; scale: 0.8; } }
