.pictures { display: grid; grid-template-columns: repeat(auto-fill, minmax(40px, 1fr)); gap: 4px; }
.pictures button { width: 100%; height: 40px; font-size: 21px; }
.pictures [aria-pressed="true"] { box-shadow: inset 0 0 0 2px var(--primary); }
