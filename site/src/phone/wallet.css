h2 { margin: 14px 0 6px; color: #62657a; font-size: 11px; letter-spacing: 0.06em; text-transform: uppercase; }
p { margin: 0; color: #62657a; font-size: 12px; }

.wallet { display: grid; gap: 5px; margin: 0; padding: 0; list-style: none; }

/* The mask cuts a ticket's notch in each side. */
li {
  display: grid;
  grid-template-columns: minmax(0, 1fr) auto;
  gap: 0 8px;
  margin: 0;
  padding: 5px 14px;
  border-radius: 7px;
  background: #f1f1f5;
  color: #62657a;
  font-size: 12px;
  overflow-wrap: anywhere;
  mask:
    radial-gradient(circle at 0 50%, #0000 5px, #000 5.5px) left / 51% 100% no-repeat,
    radial-gradient(circle at 100% 50%, #0000 5px, #000 5.5px) right / 51% 100% no-repeat;
}

.held { background: #ffe6ee; color: #a10f43; }
small { grid-column: 1 / -1; color: inherit; font-size: 11px; }
