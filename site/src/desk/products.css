.add { margin-top: 12px; }
.how { display: flex; flex-wrap: wrap; gap: 8px 12px; align-items: center; justify-content: space-between; padding-block: 4px; }
.link { min-width: 8em; text-align: start; }
.link, .how :global(button.replay) { height: auto; max-width: 100%; white-space: normal; }
.how, .link { overflow-wrap: anywhere; }
.negative { color: var(--bad); }

/* The long headings of the limit and the margin wrap, and leave their room to "How to get it". */
.products :global(th:is(:nth-of-type(4), :nth-of-type(6)) *) { line-height: 1.15; text-align: end; white-space: normal; }
.products :global(th button) { height: auto; padding-block: 4px; }

/* Where the table is short of room, the words after an amount may go under it. Any narrower,
   and its rows are cards, whose labels need their padding. */
@container (48rem < width < 61rem) {
  .amount { white-space: normal; }
  .amount > span { white-space: nowrap; }
  .products :global(:is(th, td)) { padding-inline-start: 0; }
}
