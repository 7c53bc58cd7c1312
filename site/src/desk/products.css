.add { margin-top: 12px; }
.how { display: flex; gap: 8px 12px; align-items: center; justify-content: space-between; padding-block: 4px; }
.link { white-space: nowrap; }
.negative { color: var(--bad); }

@media (max-width: 1200px) {
  .how { flex-wrap: wrap; }
}
