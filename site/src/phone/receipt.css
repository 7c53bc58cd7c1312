.receipt { display: grid; gap: 4px; margin: 0; padding: 0; font-size: 13px; list-style: none; }
li { display: flex; gap: 8px; align-items: baseline; justify-content: space-between; margin: 0; }
li > span { min-width: 0; overflow-wrap: anywhere; }
b { font-weight: 600; white-space: nowrap; }
small { display: block; padding-left: 20px; color: #62657a; font-size: 11px; line-height: 1.1; }

.item { font-size: 15px; font-weight: 700; }
.saving b { color: #d61f5c; }

.total {
  align-items: center;
  margin-top: 5px;
  padding: 6px 16px;
  border-radius: 22px;
  background: linear-gradient(100deg, #d61f5c, #e2481f);
  color: #fff;
  font-weight: 600;
}

.total b { font-size: 20px; font-weight: 800; }
.each { justify-content: end; padding-inline: 16px; color: #62657a; }
