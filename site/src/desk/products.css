.add { margin-top: 12px; }
.how { display: flex; flex-wrap: wrap; gap: 8px 12px; align-items: center; justify-content: space-between; padding-block: 4px; }
.link { min-width: 8em; text-align: start; }
.link, .how :global(button.replay) { height: auto; max-width: 100%; white-space: normal; }
.how, .link { overflow-wrap: anywhere; }
.negative { color: var(--bad); }

/* The margin's long heading wraps, and leaves its room to "How to get it". */
.products :global(th:nth-of-type(5) *) { line-height: 1.15; text-align: end; white-space: normal; }
