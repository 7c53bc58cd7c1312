header { display: flex; flex-wrap: wrap; gap: 8px 12px; align-items: center; padding-block: 12px; }

.logo {
  display: grid;
  place-items: center;
  width: 38px;
  height: 38px;
  border-radius: 11px;
  background: linear-gradient(135deg, #f43f75, #f57a24);
  color: #fff;
  font-size: 19px;
}

hgroup { flex: 1 1 240px; min-width: 0; }
h1 { margin: 0; overflow: hidden; font-size: 19px; line-height: 1.25; text-overflow: ellipsis; white-space: nowrap; }
hgroup p { margin: 0; color: var(--muted-foreground); font-size: 12.5px; }
.tools { display: flex; gap: 2px; margin-inline-start: auto; }

@media (max-width: 640px) {
  hgroup p { display: none; }
}
