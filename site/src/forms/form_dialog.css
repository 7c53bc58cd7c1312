.form-dialog { width: 500px; }
h2 { margin: 0; font-size: 18px; }

.fields { display: grid; grid-template-columns: repeat(2, minmax(0, 1fr)); gap: 12px; align-items: start; }
.fields > :global(.full) { grid-column: 1 / -1; margin: 0; }
.fields :global(:is(input:not([type="checkbox"]), select)) { width: 100%; }

footer { display: flex; gap: 8px; }
.cancel { margin-inline-start: auto; }
