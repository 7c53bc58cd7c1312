.help { width: 780px; }
h2 { margin: 0 0 12px; font-size: 18px; }
p { margin: 0 0 12px; color: inherit; }
.keys { columns: 2 280px; column-gap: 32px; }
button { margin-top: 14px; }
