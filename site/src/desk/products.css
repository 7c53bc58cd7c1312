.add { margin-top: 12px; }
.how { display: flex; gap: 8px 12px; align-items: center; justify-content: space-between; padding-block: 4px; }
.link { white-space: nowrap; }
.negative { color: var(--bad); }

/* The margin's long heading wraps, and leaves its room to "How to get it". */
.products :global(th:nth-of-type(5) *) { line-height: 1.15; text-align: end; white-space: normal; }

@media (max-width: 1200px) {
  .how { flex-wrap: wrap; }
}
